canvas { display: block; flex: none; width: 100%; height: 180px }

@media (max-width: 860px), (max-height: 740px) {
  canvas { height: 140px }
}
