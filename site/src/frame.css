.office { max-width: 82rem; margin: 0 auto; padding: 0 clamp(.5rem, 2.5vw, 2rem) 3rem; background: none; }

header {
  display: flex;
  flex-wrap: wrap;
  align-items: center;
  justify-content: space-between;
  gap: .4rem 1rem;
  margin-bottom: 1rem;
  padding: .6rem 0;
  border-bottom: 1px solid #ffffff26;
}

.name { display: flex; align-items: center; gap: .5rem; color: var(--brass); font: 700 1.15rem var(--font-heading); text-decoration: none; }
nav { display: flex; gap: .25rem; }
nav a { padding: .3rem .8rem; border-radius: 1rem; color: #e3eee6; text-decoration: none; }
nav a:hover { background: #ffffff1a; }
nav a[aria-current] { background: var(--brass); color: #21342b; font-weight: 600; }
a:focus-visible { outline-color: #fff; }

/* On a phone the stamps are along the very bottom, and a notice mustn't cover them. */
@media screen and (max-width: 900px) and (min-height: 500px) {
  .office:has(:global(.tray)) { padding-bottom: 0; }
  .office:has(:global(.tray)) .notices { margin-bottom: 11.5rem; }
}

@media print {
  header { display: none; }
}
