h3 {
  padding-top: 10px;
  border-top: 1px solid var(--rule);
  color: var(--muted-foreground);
  font: 600 0.85rem var(--font-sans);
}

.words { flex: 1; min-height: 0; margin: 0 -4px; padding: 4px; overflow-y: auto }
.words > button { margin-top: 10px }
.words h3 { padding: 8px 0 6px; border: 0 }
.words h3:first-child { padding-top: 0 }

.line { display: grid; grid-template-columns: minmax(0, 1fr); gap: 3px 2px; margin-bottom: 3px }
.by-rhythm .line { grid-template-columns: minmax(0, 1fr) 4.75rem }
.line button { gap: 1px; height: auto; min-height: 0; padding: 0; font-size: 0.8rem }
.line button ~ [role="option"] { grid-column: 1 / -1; margin-inline-start: 1.25rem }

/* Where a word and its outcome don't fit side by side, the outcome goes underneath. */
[role="option"] {
  display: flex;
  flex-wrap: wrap;
  align-items: baseline;
  column-gap: 6px;
  padding: 3px 8px;
  border: 1px solid var(--rule);
  border-radius: 8px;
  background: white;
  line-height: 1.4;
  cursor: pointer;
}

[aria-selected="true"] { box-shadow: 0 0 0 2px var(--ink) }
[aria-disabled="true"] { opacity: 1; background: none; cursor: not-allowed }
[aria-disabled="true"] .spelling { opacity: 0.55; text-decoration: line-through }

.spelling { font: 700 0.9rem / 1.4 var(--font-tile); white-space: nowrap }
.spelling span { padding: 1px }
.spelling .back { background: var(--back-tint) }

.outcome { margin-inline-start: auto; font-size: 0.85rem; text-align: end }
.outcome.goal { color: var(--helps); font-weight: 700 }
.outcome.refused { color: var(--muted-foreground); font-style: italic }

@media (hover: hover) {
  [role="option"]:hover:not([aria-disabled="true"]) { border-color: var(--ink) }
}

@media (max-width: 53.75em) {
  .words { flex: none; height: 13rem }
}

/* In high contrast, the arrows' word keeps its white background, so it needs its own ink too. */
@media (forced-colors: active) {
  [aria-selected="true"] { color: var(--ink) }
}
