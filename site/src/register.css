.page { --chosen: #fdf0b8; overflow-x: auto; }
table { width: 100%; border-collapse: collapse; }
th, td { padding: 0; border: 1px solid var(--rule); text-align: center; vertical-align: middle; }
td { min-width: 1.9rem; }
tr > :first-child { width: 27%; border-right: 3px double var(--margin); border-left: 0; text-align: left; }
tr > .call { width: 18%; border-right: 0; border-left: 3px double var(--margin); }
.after-lunch { border-left: 3px solid var(--rule); }
tr.current { background: var(--chosen); }

thead th {
  padding: .3rem 0;
  border-bottom: 2px solid var(--margin);
  color: var(--faint);
  font-size: .75rem;
  letter-spacing: .08em;
  text-transform: uppercase;
}

thead th:first-child, .pupil, th small { padding-left: var(--gutter); }
.pupil { width: 100%; color: var(--foreground); font: 1.05rem/1.15 var(--font-heading); text-align: left; white-space: normal; }
th small { display: block; color: var(--faint); font-size: .7rem; font-weight: 400; }

.box {
  display: flex;
  flex-wrap: wrap;
  align-content: center;
  align-items: center;
  justify-content: center;
  gap: 0 .2rem;
  width: 100%;
  height: 2.7rem;
  border-radius: 0;
  color: var(--ink);
  font: italic 700 1.45rem/1 var(--font-hand);
}

.box:hover { background: #fff8; }
.box.cursor { background: #fff; outline: 2px solid var(--ink); outline-offset: -2px; }
.call .box { font-size: 1.05rem; }
.mark { animation: write .15s ease-out; }
.box:focus-visible { outline-offset: -2px; }
.wrong .mark { font-size: .9rem; font-weight: 400; text-decoration: line-through 2px var(--red-pen); }
.call .wrong .mark { flex-basis: 100%; text-align: center; }
ins { background: none; color: var(--red-pen); text-decoration: none; rotate: -5deg; }
.right .pupil::after { content: " ✓"; color: var(--red-pen); }

@keyframes write { from { opacity: 0; scale: 1.6; } }

/* The rows become the desk's own, so that the headings and the chosen line stay above the papers. */
@media screen and (max-width: 900px) and (min-height: 500px) {
  .marking { --headings: 1.7rem; }
  .marking, .marking :is(table, thead, tbody) { display: contents; }
  .marking tr { display: flex; border-left: var(--spine); background: var(--paper); }
  .marking :is(th, td) { display: grid; flex: 1 0 1.25rem; align-content: center; min-width: 0; border-top-width: 0; border-right-width: 0; }
  .marking tr > :first-child { flex: 0 1 27%; border-right-width: 3px; }
  .marking tr > .call { flex: 0 1 18%; }
  /* A line that's scrolled to has to clear the stamps. */
  .marking tbody tr { scroll-margin-bottom: 13rem; }
  .marking thead tr { position: sticky; z-index: 1; top: 0; height: var(--headings); border-top: 1px solid var(--rule); }
  .marking thead th { height: auto; padding-block: 0; }
  .marking tr.current { position: sticky; z-index: 1; top: var(--headings); background: var(--chosen); }
}

@media (max-width: 500px) {
  td { min-width: 1.25rem; }
  .pupil, .call .box { font-size: .88rem; }
  .box { height: 2.4rem; font-size: 1.15rem; }
}
