@import "stet/look";

@palette { color: #245242; gray: warm }

/* Each view's own rules are in the .css file beside it. These are the ones that they share. */
:root {
  color-scheme: light;
  --font-heading: "Iowan Old Style", "Palatino Linotype", Palatino, Georgia, "Liberation Serif", serif;
  --font-hand: "Bradley Hand", "Ink Free", "Segoe Print", Georgia, "Liberation Serif", serif;
  --font-typed: "Courier Prime", "Liberation Mono", "Courier New", monospace;
  --radius: 6px;
  --gutter: clamp(.45rem, 1.5vw, 1rem);
  --paper: #fffcf1;
  --manila: #e8cf9c;
  --brass: #ecd08a;
  --rule: #b4cbdf;
  --margin: #dd9a96;
  --ink: #1c3587;
  --red-pen: #bd1a1f;
  --faint: #655f54;
  --spine: 10px solid #6d2429;
  --paper-shadow: 0 1px 2px #0004, 0 3px 8px #0002;
}

body {
  min-height: 100dvh;
  background: radial-gradient(120rem 60rem at 40% 0, #2f6050, #1a392f) no-repeat #1a392f;
  /* The handwriting is italic only where it falls back to a face that has a real italic. */
  font-synthesis: weight;
}

h1, h2, h3, p { margin: 0; }
h2 { font-family: var(--font-heading); }

dialog { background: var(--paper); }
.eyebrow { font-size: .75rem; font-weight: 700; letter-spacing: .12em; text-transform: uppercase; }

.sheet-of-paper {
  display: grid;
  grid-template-columns: minmax(0, 1fr);
  gap: 1.4rem;
  max-width: 60rem;
  margin: 1.5rem auto;
  padding: clamp(1rem, 4vw, 2.5rem);
  border-radius: 4px;
  background: var(--paper);
  box-shadow: 0 10px 22px #0006;
}

@media (prefers-reduced-motion: reduce) {
  * { animation: none !important; }
}

@media print {
  body { background: none; }
  .sheet-of-paper { box-shadow: none; }
}
