.desk-card { margin: 0 .5rem; padding: .6rem 1rem; border-radius: 4px; background: #fffef9; box-shadow: 0 6px 14px #0005; }
header { display: flex; align-items: center; justify-content: space-between; gap: 1rem; padding-bottom: .45rem; border-bottom: 2px solid var(--margin); }
h2 { font-size: 1.1rem; }
.desk-card ul { margin: 0; padding: 0; list-style: none; }
.desk-card li { margin: 0; padding: .25rem 0; }
.desk-card li + li { border-top: 1px solid #d5e2ee; }

.handbook { display: grid; gap: .6rem; }
.handbook h2 { font-size: 1.5rem; }
.handbook h3 { margin-top: .5rem; color: #6d2429; font: 700 1.05rem var(--font-heading); }
.handbook :is(ol, ul) { display: grid; gap: .35rem; margin: 0; }
