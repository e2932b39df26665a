.desk {
  display: grid;
  grid-template-columns: repeat(2, minmax(0, 1fr));
  grid-template-rows: auto auto 1fr;
  align-items: start;
  gap: 1.1rem 1.6rem;
  outline: none;
}

.book {
  border-left: var(--spine);
  border-radius: 5px;
  background: var(--paper);
  box-shadow: 2px 2px 0 #e4dcc5, 4px 4px 0 #cfc6ab, 0 10px 22px #0006;
}

.book > header {
  display: flex;
  flex-wrap: wrap;
  align-items: baseline;
  justify-content: space-between;
  gap: 0 1rem;
  padding: .7rem var(--gutter) .5rem;
}

.book h2 { font-size: 1.2rem; overflow-wrap: anywhere; }
.today { color: var(--ink); font: italic 1.1rem var(--font-hand); }
.try { margin-right: auto; padding: 0 .6rem; border-radius: 1rem; background: var(--ink); color: var(--paper); font-size: .85rem; }
.tools { display: flex; flex-wrap: wrap; align-items: center; gap: .3rem; padding: .8rem var(--gutter); }
.blanks { margin: 0 .4rem 0 auto; color: var(--faint); font-size: .8rem; }
.hint, .held-back, .refused { margin: 0 var(--gutter) 1rem; padding: .6rem .8rem; background: #fdf08f; box-shadow: var(--paper-shadow); font: italic 1.05rem var(--font-hand); rotate: -.6deg; }
.papers { display: grid; grid-row: 2 / span 2; grid-column: 2; grid-template-columns: minmax(0, 1fr); gap: 1.1rem; }

@media (max-width: 900px) {
  .desk { grid-template-columns: minmax(0, 1fr); grid-template-rows: none; }
  .papers { grid-row: auto; grid-column: auto; }
}

/* Where the papers come below the register, they scroll between the chosen line and the stamps.
   Something sticky can't leave its parent's box, so the book gives up its own. See register.css too. */
@media screen and (max-width: 900px) and (min-height: 500px) {
  .marking { display: flex; flex-direction: column; align-items: stretch; gap: 0; }
  .marking .book { display: contents; }
  .marking .book > header { margin-top: 1.1rem; border-left: var(--spine); border-radius: 5px 5px 0 0; background: var(--paper); }
  .marking .papers { margin-block: 1.1rem; }
  .tray { position: sticky; z-index: 1; bottom: 0; order: 1; display: grid; border-radius: 8px 8px 0 0; background: var(--paper); box-shadow: 0 -2px 10px #0007; }
  .tools { padding-block: .5rem; }
  /* A hint goes above the stamps, so that they don't move under a finger as it comes and goes. */
  .tray [role=status] { order: -1; }
  .hint, .held-back, .refused { margin-block: .7rem 0; font-size: .95rem; line-height: 1.25; }
}

@media (max-width: 500px) {
  .tools { gap: 0; }
  .tools :global(svg) { display: none; }
}
