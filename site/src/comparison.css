figure { display: grid; gap: .8rem; margin: 0; padding: .6rem 0 .8rem; border-block: 1px solid var(--rule); }
figcaption { margin: 0; color: var(--faint); font-size: .7rem; font-weight: 700; letter-spacing: .12em; text-transform: uppercase; }
mark { padding: 0 .2rem; background: #fde98f; color: inherit; }
.timeline { display: grid; grid-template-columns: 1fr 4.6rem; align-items: end; gap: .6rem; }
.track { position: relative; height: 2.8rem; }
.track span { position: absolute; text-align: center; }
.paper { top: .25rem; border-radius: 3px; background: var(--ink); color: #fff; font-size: .65rem; line-height: .85rem; }
.out { background: #6d2429; }
.stacked { height: 3.8rem; }
.stacked .out { top: 1.25rem; }
.pin { top: .25rem; bottom: 0; padding-left: .2rem; border-left: 2px solid #57318c; color: #57318c; font-size: .7rem; line-height: .8rem; }
.period { bottom: 0; border-radius: 3px; font: 700 .95rem/1.5rem var(--font-heading); }
.present { background: #d3e7d4; }
.late { background: #f7dfa0; }
.trip { background: #e2d8f1; }
.excused { background: #d2e2f6; }
.unexcused { background: #f5c6c0; }
.outcome { font: italic 700 1rem/1.5rem var(--font-hand); white-space: nowrap; }
.alarm { color: var(--red-pen); }
