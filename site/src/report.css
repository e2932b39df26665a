header { padding-bottom: 1rem; border-bottom: 4px double #6d2429; text-align: center; overflow-wrap: anywhere; }
header .eyebrow { color: #6d2429; }
h1 { font-size: 2.2rem; }
dl { margin: 0; }
dd { color: var(--ink); font: italic 700 1.7rem var(--font-hand); }
h2 { margin-bottom: .3rem; font-size: 1.2rem; }
.confusions p { padding: .3rem 0; border-bottom: 1px solid var(--rule); color: var(--red-pen); font: italic 1.2rem var(--font-hand); }
.rule { font: 1.05rem var(--font-heading); }
.standing { color: var(--faint); }
[data-standing] { font: italic 700 1.1rem var(--font-hand); }
[data-standing=confirmed] { color: var(--red-pen); }
[data-standing=suspected], [data-standing=unsettled] { color: #9a5400; }
[data-standing=learned] { color: #1d6b3d; }
[data-standing=learned]::after { content: " ★"; color: #d9a406; font-style: normal; }
main :global(tr) { --row-background: var(--paper); }
main :global(th) { background: var(--paper); }
footer { display: flex; justify-content: space-between; }

@media print {
  button { display: none; }
}
