form { display: flex; flex-flow: row nowrap; gap: 6px }

input {
  flex: 1;
  min-width: 0;
  background: white;
  font: 700 1.15rem var(--font-tile);
  letter-spacing: 0.08em;
}

input::placeholder { font-weight: 400; letter-spacing: 0 }
input, form button { height: 44px }

/* This keeps room for two lines, so that the words below don't move under the pointer. */
.feedback { flex: none; min-height: 2.7em; font-size: 0.9rem; line-height: 1.35 }
.notice { color: var(--hinders) }
