.advice { display: flex; align-items: start; gap: 4px; min-height: 2.9em }
.advice p { flex: 1 }
.advice button { flex: none; margin-inline-end: -6px }

.instructions { display: grid; gap: 8px; outline: none; scroll-margin: 3rem }
h2 { font: 700 1.5rem var(--font-heading) }
h3 { padding-top: 6px; font-size: 1rem }
.helps { color: var(--helps); white-space: nowrap }
.hinders { color: var(--hinders); white-space: nowrap }
