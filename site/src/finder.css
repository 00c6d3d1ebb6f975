form { display: flex; flex-flow: row nowrap; gap: 6px }

input {
  flex: 1;
  min-width: 0;
  background: white;
  font: 700 1.15rem var(--font-tile);
  letter-spacing: 0.08em;
}

input::placeholder { font-weight: 400; letter-spacing: 0 }
input, form button { height: 2.75rem }

/* This keeps room for two lines, so that the words below don't move under the pointer. */
.feedback { flex: none; min-height: 2.7em; font-size: 0.9rem; line-height: 1.35 }
.notice { color: var(--hinders); overflow-wrap: anywhere }

/* The buttons wrap in pairs, so that none is left alone on a line. */
.keys { display: flex; flex-wrap: wrap; gap: 6px }
.pair { display: flex; flex: auto; gap: 6px }
.keys .back, .keys .forward { flex: auto; border: 0; font-weight: 700 }
.keys .signs { flex: auto; font-weight: 700 }
.keys .back { background: var(--back-tint) }
.keys .forward { background: var(--forward-tint) }

@media (max-width: 53.75em) {
  input { letter-spacing: 0.01em }
}
