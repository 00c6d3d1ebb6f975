@import "stet/look";

@palette { color: #27586b; gray: warm }

:root {
  --radius: 10px;
  --font-heading: "Iowan Old Style", "Palatino Linotype", Palatino, Georgia, serif;
  --font-tile: ui-rounded, "SF Pro Rounded", "Trebuchet MS", system-ui, sans-serif;

  /* The canvases use these colors too, from src/ink.stet. */
  --paper: #fffaf0;
  --ink: #2d2a32;
  --back: #a8480b;
  --back-tint: #ffe0b8;
  --forward: #1f5d8f;
  --forward-tint: #d9eaf7;
  --helps: #23803f;
  --hinders: #c8324b;
  --rule: #e6dac3;
}

body { background: #f5ecda; color: var(--ink) }

.back { color: var(--back) }
.forward { color: var(--forward) }

/* Whatever makes room for text is in rem or em, so that it grows with the browser's text size. */
.game {
  display: flex;
  flex-direction: column;
  gap: 10px;
  max-width: 93.75rem;
  height: 100dvh;
  min-height: 41.25rem;
  max-height: 65.625rem;
  margin: 0 auto;
  padding: 12px 20px 16px;
  background: none;
}

.game :is(h1, h2, h3, p) { margin-block: 0 }

.masthead { display: flex; align-items: center; gap: 4px 18px }
.masthead h1 { font-size: 1.7rem; white-space: nowrap }
.masthead p { margin-inline-end: auto }
.masthead b { font-weight: 600 }

/* In high contrast, a pressed button would keep these colors, whatever was behind it. */
@media not (forced-colors: active) {
  .masthead button.ghost { background: none; color: var(--ink) }
}

.places { flex: none; gap: 6px; border: 0; box-shadow: none; overflow-x: auto }

.places [role="tab"] {
  flex: 1 0 auto;
  flex-direction: column;
  gap: 1px;
  height: auto;
  padding: 5px 12px;
  border: 1px solid var(--rule);
  border-radius: 10px;
  background: var(--paper);
  box-shadow: none;
  color: var(--ink);
  outline-offset: -4px;
}

.places [role="tab"][aria-selected="true"] { border-color: transparent; background: #27586b; color: white; outline-color: white }

.playground {
  display: grid;
  flex: 1;
  grid-template: "stage desk" minmax(0, 1fr) "queue desk" auto / minmax(0, 1fr) 21.25rem;
  gap: 12px;
  min-height: 0;
  margin: 0;
  padding: 0;
}

.stage, .desk, .queue {
  border: 1px solid var(--rule);
  border-radius: 16px;
  background: var(--paper);
}

.stage { grid-area: stage; position: relative; display: flex; flex-direction: column; overflow: hidden }
.desk { grid-area: desk; display: flex; flex-direction: column; gap: 10px; min-height: 0; padding: 16px; outline: none }
.desk h2 { font: 700 1.4rem var(--font-heading) }
.queue { grid-area: queue }

@media (max-width: 53.75em) {
  .game { height: auto; min-height: 0; max-height: none; padding: 8px 8px 16px; gap: 8px }
  .masthead { flex-wrap: wrap; column-gap: 2px }
  .masthead h1 { font-size: 1.35rem; margin-inline-end: auto }
  .masthead p { order: 1; width: 100%; font-size: 0.85rem }
  .playground { grid-template: "stage" "desk" "queue" / minmax(0, 1fr); gap: 8px }
  .desk { padding: 12px; gap: 8px }
  .desk h2 { position: absolute; clip-path: inset(50%) }
}
