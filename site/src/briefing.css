header { display: flex; flex-wrap: wrap; grid-column: 1 / -1; align-items: center; justify-content: space-between; gap: 0 1rem; }
h1 { color: #fffaf0; font-size: clamp(1.5rem, 4vw, 1.9rem); }
.stage { color: var(--brass); }
.instruction { flex-basis: 100%; color: #cfe0d5; }
.stars { display: grid; color: #cfe0d5; text-align: right; text-decoration: none; }
.stars span { display: flex; flex-wrap: wrap; gap: .15rem; }
.stars small { color: inherit; }
i { width: 1.25rem; border-radius: 50%; color: #ffffff38; font: 700 1.25rem/1.25rem var(--font-sans); text-align: center; }
.learned { color: #ffd24d; }
.suspected, .confirmed { background: #f4c77d; color: #3b2300; font-size: .85rem; }
.confirmed { background: #f59b94; }

@media (max-width: 900px) {
  .stars { margin: .3rem 0; }
  .stars small { display: none; }
}

@media (max-width: 500px) {
  .stars span { gap: 0; }
  i { width: 1.15rem; font-size: 1.15rem; line-height: 1.15rem; }
  .suspected, .confirmed { font-size: .8rem; }
}
