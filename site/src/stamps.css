.stamps { display: grid; gap: .5rem; padding: .8rem var(--gutter) 0; }
[role=group] { display: grid; grid-auto-columns: minmax(0, 1fr); grid-auto-flow: column; gap: .4rem; }

button {
  display: flex;
  flex-wrap: wrap;
  align-items: baseline;
  justify-content: center;
  gap: 0 .35rem;
  padding: .35rem .1rem;
  border: 1px solid #bfb496;
  border-radius: 7px;
  background: #fff;
  box-shadow: 0 3px 0 #cfc5a8;
  line-height: 1.2;
  touch-action: manipulation;
}

button:hover { background: #fdf6dc; }
button:active { box-shadow: none; translate: 0 3px; }
button[aria-disabled=true] { opacity: .45; }
button[aria-label=Alarm] { border-color: #d58d8a; box-shadow: 0 3px 0 #d58d8a; }
b { color: var(--ink); font: 700 1.35rem var(--font-heading); }
[aria-label=Alarm] b { color: var(--red-pen); }
span { font-size: .82rem; font-weight: 600; }
small { flex-basis: 100%; color: var(--faint); font-size: .72rem; text-align: center; }

@media (max-width: 500px) {
  [aria-label=Codes] b { flex-basis: 100%; text-align: center; }
  [aria-label=Codes] span { font-size: .66rem; }
  [aria-label=Codes] small { display: none; }
  small { font-size: .64rem; }
}
