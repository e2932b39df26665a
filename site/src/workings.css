.workings { padding: .8rem 1rem .4rem; border-radius: 3px; background: var(--paper); box-shadow: 0 6px 14px #0005; }
h2 { font-size: 1.1rem; }
ol { margin: .4rem 0 0; padding: 0; list-style: none; }

li {
  display: grid;
  grid-template-columns: 5.4rem 5.4rem 1fr;
  align-items: baseline;
  gap: 0 .4rem;
  margin: 0;
  padding: .4rem 0;
  border-top: 1px solid var(--rule);
}

.when { color: var(--faint); font-size: .8rem; }
b { font: italic 700 1.05rem var(--font-hand); }
.missed, .missed .when { color: var(--red-pen); }
.missed b { text-decoration: underline wavy 1px; text-underline-offset: 3px; }

@media (max-width: 500px) {
  .why { grid-column: 1 / -1; }
}
