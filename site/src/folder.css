header {
  display: inline-flex;
  flex-wrap: wrap;
  align-items: baseline;
  gap: 0 1rem;
  padding: .5rem 1.25rem .2rem;
  border-radius: 10px 10px 0 0;
  background: var(--manila);
}

h2 { font-size: 1.35rem; }
.case-date { font: .85rem var(--font-typed); }

.contents {
  display: grid;
  gap: 1.1rem;
  padding: 1rem 1rem 1.4rem;
  border-radius: 0 10px 10px 10px;
  background: linear-gradient(var(--manila), #dcbf86);
  box-shadow: 0 10px 14px -2px #0005;
}

.rolls { display: flex; flex-wrap: wrap; gap: .35rem; margin: 0; padding: 0; list-style: none; }

.roll {
  display: grid;
  flex: 1 0 4.7rem;
  max-width: 7.5rem;
  justify-items: center;
  margin: 0;
  padding: .45rem 0;
  border-top: 4px solid #9db7a5;
  background: #fdfdf8;
  box-shadow: var(--paper-shadow);
  font-size: .78rem;
  line-height: 1.3;
}

.roll:nth-child(3n) { rotate: .9deg; }
.roll:nth-child(3n + 1) { rotate: -.7deg; }
.roll.crossed { border-top-color: #55504a; background: #ebe7de; }
.roll.current { outline: 2px solid var(--ink); translate: 0 -.25rem; }
.roll small { color: var(--faint); font-size: .72rem; }
.bell { font-size: .74rem; }
.tick { color: var(--ink); font-size: 1.7rem; line-height: 1.15; }
.seen { color: var(--ink); font: italic .95rem var(--font-hand); }
.crossed :is(.tick, .seen) { color: #26221d; }

.lunch {
  margin: 0;
  color: #5d4a22;
  font-size: .65rem;
  letter-spacing: .2em;
  line-height: 1;
  text-align: center;
  text-transform: uppercase;
  writing-mode: vertical-rl;
}

.loose { display: flex; flex-wrap: wrap; align-items: start; justify-content: center; gap: 1rem; }
.nothing-else { padding: 1.5rem 1rem; color: #5d4a22; }

article {
  display: grid;
  gap: .5rem;
  padding: .8rem 1rem 1rem;
  box-shadow: var(--paper-shadow);
  animation: land .22s ease-out;
}

@keyframes land { from { opacity: 0; translate: 0 -.6rem; } }

h3 { font: 700 .72rem var(--font-sans); letter-spacing: .12em; text-transform: uppercase; }
.hand { color: var(--ink); font: italic 1.15rem var(--font-hand); }

.stamp {
  display: grid;
  justify-self: center;
  padding: .25rem .6rem;
  border: 2px solid;
  border-radius: 5px;
  color: #57318c;
  font: 700 .66rem var(--font-typed);
  text-align: center;
  rotate: -3deg;
}

.stamp time { font-size: .95rem; }
.slip { border-left: 3px dotted #c98f98; background: #fad9dc; rotate: -2deg; }
.slip time { font-size: 2rem; }

.note { flex: 0 1 19rem; background: #f5faff; rotate: 1.2deg; }

.note .hand {
  background: linear-gradient(transparent 84%, #c3d6ea 88%, transparent 92%) 0 0 / 100% 1.7rem;
  line-height: 1.7rem;
}

.note .stamp { justify-self: start; margin-top: -1.2rem; background: #f5faff; }
.signed { display: block; text-align: right; }

.trip { flex: 0 1 16.5rem; background: #eef6dc; font: .85rem var(--font-typed); rotate: -.8deg; }
.trip ul { margin: 0; padding: 0; list-style: none; }

.trip li {
  display: flex;
  align-items: baseline;
  justify-content: space-between;
  margin: 0;
  padding: .2rem 0;
  border-top: 1px solid #c3d1a4;
}

.trip .hand { font-size: .95rem; white-space: nowrap; }

.sign-outs { flex: 1 1 100%; grid-template-columns: minmax(0, 1fr); min-width: 0; border-left: 6px solid #28425f; background: var(--paper); }
.sign-outs :global(:is(th, td)) { height: auto; padding: .3rem .4rem; border-color: var(--rule); background: none; white-space: normal; }
.sign-outs :global(th) { color: var(--faint); font-size: .7rem; }
.sign-outs :global(td) { color: var(--ink); font: italic 1rem/1.15 var(--font-hand); }

.contacts { border-top: 4px solid var(--margin); background: #fffef9; font: .85rem var(--font-typed); rotate: 1deg; }
.contacts ul { margin: 0; padding: 0; list-style: none; }
.contacts li { margin: 0; padding: .2rem 0; border-top: 1px solid #d5e2ee; font-size: 1rem; font-weight: 700; }

/* On a phone the rolls keep to one row, so that the stamps and the papers fit on a screen together. */
@media (max-width: 500px) {
  .contents { gap: .7rem; padding: .7rem .5rem 1rem; }
  .rolls { gap: .25rem; }
  .roll { flex-basis: 2.9rem; max-width: 4.5rem; min-width: 0; padding: .25rem 0; font-size: .68rem; }
  .roll small { display: none; }
  .bell { width: 2.6rem; text-align: center; }
  .tick { font-size: 1.3rem; }
  .seen { font-size: .8rem; }
  .hand { font-size: 1.05rem; }
  .sign-outs { padding-inline: .4rem; }
  .sign-outs :global(:is(th, td)) { padding-inline: .2rem; }
  .sign-outs :global(td) { font-size: .9rem; }
}
