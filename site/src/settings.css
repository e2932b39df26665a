header { padding-bottom: 1rem; border-bottom: 4px double #6d2429; text-align: center; }
header p { max-width: 38rem; margin: .3rem auto 0; }
h1 { font-size: 2.2rem; }
h2 { font-size: 1.2rem; }
.halves { display: grid; grid-template-columns: repeat(auto-fit, minmax(min(20rem, 100%), 1fr)); gap: 2rem 3.5rem; }
section { display: grid; align-content: start; gap: .6rem; }
.figure { display: grid; grid-template-columns: 1fr 4.5rem; align-items: center; }
.figure > * { grid-area: 1 / 2; min-width: 0; }
.bell { display: grid; grid-template-columns: 4.2rem repeat(2, minmax(0, 1fr)); align-items: center; gap: .5rem; }
.lunch { border-block: 1px dashed var(--rule); color: var(--faint); text-align: center; }
footer { position: sticky; bottom: 0; align-items: center; margin: 0; padding: .8rem 0; border-top: 1px solid var(--rule); background: var(--paper); }
.problem { flex: 1 1 16rem; color: var(--red-pen); font: italic 1.1rem var(--font-hand); }
