.remarks {
  display: grid;
  gap: .7rem;
  padding: .9rem 1.2rem 1rem;
  border-radius: 3px;
  outline: none;
  background: var(--paper);
  box-shadow: 0 6px 14px #0005;
}

header, footer { display: flex; flex-wrap: wrap; align-items: center; justify-content: space-between; gap: .5rem; }
footer > button:last-of-type { margin-right: auto; }
p, .signature { color: var(--red-pen); font: italic 1.1rem/1.35 var(--font-hand); }
.score { font-size: 1.3rem; font-weight: 700; }
u { font-weight: 700; text-decoration-thickness: 1px; text-underline-offset: 3px; }

.verdict {
  padding: .1rem .7rem;
  border: 4px double;
  border-radius: 6px;
  color: var(--red-pen);
  font: 700 1.25rem var(--font-typed);
  letter-spacing: .1em;
  text-transform: uppercase;
  rotate: -5deg;
  animation: thump .25s ease-in;
}

.verdict.passed { color: #1d6b3d; }

@keyframes thump { from { opacity: 0; scale: 1.5; } }

/* The uneven corners make the border look drawn by hand. */
.overlooked { padding: .5rem .9rem; border: 2px solid; border-radius: 60px 8px 50px 10px / 10px 40px 8px 40px; font-weight: 700; }
