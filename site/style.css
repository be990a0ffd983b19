@import "stet/look";

@palette { color: #2f6b3a; gray: warm }

:root {
  --font-heading: "Iowan Old Style", "Palatino Linotype", Palatino, Georgia, "Liberation Serif", serif;
  --sand: #f5ecd7;
  --paper: #fffaf0;
  --rule: #e0d2b0;
  --ink: #33291a;
  --water: #14679b;
  --trouble: #a8380f;
}

html, body, main { background: var(--sand); color: var(--ink); }
p { margin: 0; }

/* The plain is as large as it can be while the whole game still fits the window. The cards
   take any width that it leaves. */
main {
  --plain: max(42rem, (100dvh - 12.5rem) * 1.5);
  display: grid;
  grid-template-columns: minmax(0, var(--plain)) clamp(20rem, max(26vw, 100% - var(--plain) - 1rem), 28rem);
  grid-template-areas: "header time" "field herds" "guide herds";
  grid-template-rows: auto auto 1fr;
  justify-content: center;
  align-items: start;
  gap: 0.6rem 1rem;
  padding: 0.7rem 1rem;
}

main > header {
  grid-area: header;
  display: flex;
  flex-wrap: wrap;
  align-items: center;
  gap: 0.4rem 1rem;
}

h1, h2, h3 { font-family: var(--font-heading); }
h1 { margin: 0 auto 0 0; font-size: 1.8rem; }
h1 em { color: var(--water); font-weight: 400; }

.zebra { --coat: #2b2724; }
.wildebeest { --coat: #565a78; }
.gazelle { --coat: #b4560f; }

.field { grid-area: field; display: grid; grid-template-columns: minmax(0, 1fr); gap: 0.5rem; }

@media (max-width: 60rem) {
  main { grid-template-columns: minmax(0, 1fr); grid-template-areas: "header" "field" "time" "herds" "guide"; grid-template-rows: none; padding: 0.5rem; }
}

/* A portrait and its figures fit a laptop's window without scrolling. */
dialog.large {
  width: min(clamp(42rem, (100dvh - 23rem) * 2, 62rem), 100vw - 1rem);
  max-width: none;
  max-height: calc(100dvh - 1rem);
  padding: 1rem 1.25rem;
  background: var(--paper);
}

dialog.large header { display: flex; justify-content: space-between; align-items: center; gap: 1rem; }
dialog.large h2 { font-size: 1.6rem; }
dialog.large :is(tr, th, td) { background: var(--paper); }
