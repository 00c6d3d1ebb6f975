canvas { display: block; flex: 1 1 0; width: 100%; min-height: 0; background: #bfe3f0 }

@media (max-width: 53.75em) {
  canvas { flex: none; height: auto; max-height: 50vh; aspect-ratio: 72 / 42; contain: size }
}
