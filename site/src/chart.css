canvas { display: block; flex: none; width: 100%; height: 180px }

@media (max-width: 53.75em), (max-height: 740px) {
  canvas { height: 140px }
}

/* High contrast changes the paper, but can't change the canvas's ink. */
@media (forced-colors: active) {
  canvas { forced-color-adjust: none; background: var(--paper) }
}
