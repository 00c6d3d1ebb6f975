.goals {
  position: absolute;
  inset: 10px 10px auto;
  display: flex;
  align-items: start;
  justify-content: space-between;
  gap: 8px;
  font-size: 0.9rem;
}

ol, .height { margin: 0; padding: 6px 12px; border-radius: 10px; background: rgb(255 250 240 / 0.92) }
ol { list-style: none }
li { display: flex; align-items: center; gap: 6px; margin: 0; color: var(--muted-foreground) }
.current { color: var(--ink); font-weight: 700 }
.done { color: var(--helps) }

.height b {
  display: inline-block;
  min-width: 2.6em;
  font-size: 1.2rem;
  font-variant-numeric: tabular-nums;
  text-align: end;
}

/* A small picture has no sky to spare, so the goals go above it. */
@media (max-width: 53.75em) {
  .goals { position: static; align-items: center; font-size: 0.8rem }
  ol, .height { padding: 4px 8px }
  .height { white-space: nowrap }
}
