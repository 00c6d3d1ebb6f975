section { min-height: 6.5rem; max-height: 10rem; padding: 8px 10px 8px 16px; overflow-y: auto }
header { display: flex; flex-wrap: wrap; align-items: center; gap: 2px; margin-bottom: 6px }
h2 { margin-inline-end: auto; font-size: 1.1rem; white-space: nowrap }
small { margin-inline-start: 6px; color: var(--muted-foreground); font: 0.85rem var(--font-sans) }
ol { display: flex; flex-wrap: wrap; gap: 0 14px; margin: 0; padding: 0; list-style: none }
li { position: relative; display: flex; gap: 1px; min-width: 0; margin: 0; padding-bottom: 1rem }

/* On a small phone, a long word's tiles narrow to leave this its room. */
li button {
  flex: none;
  width: 1.75rem;
  height: 1.75rem;
  min-height: 0;
  padding: 0;
  color: var(--muted-foreground);
  outline-offset: -2px;
}

.tile {
  position: relative;
  width: 1.3125rem;
  border-radius: 5px;
  font: 700 0.9rem / 1.75rem var(--font-tile);
  text-align: center;
  transition: rotate 0.2s;
}

.tile.back { background: var(--back-tint) }
.tile.forward { background: var(--forward-tint) }
.tile.now { z-index: 1; box-shadow: 0 0 0 2px currentcolor }
.tile.now.back { rotate: -10deg }
.tile.now.forward { rotate: 10deg }

.tile::after { position: absolute; inset: 100% 0 auto; font-size: 0.75rem; line-height: 1rem }
.tile.helps::after { content: "✓"; color: var(--helps) }
.tile.hinders::after { content: "✕"; color: var(--hinders) }

@media (max-width: 53.75em) {
  section { max-height: none }
}
