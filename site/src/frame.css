.office { max-width: 82rem; margin: 0 auto; padding: 0 clamp(.5rem, 2.5vw, 2rem) 3rem; background: none; }

header {
  display: flex;
  flex-wrap: wrap;
  align-items: center;
  justify-content: space-between;
  gap: .4rem 1rem;
  margin-bottom: 1rem;
  padding: .6rem 0;
  border-bottom: 1px solid #ffffff26;
}

.name { display: flex; align-items: center; gap: .5rem; color: var(--brass); font: 700 1.15rem var(--font-heading); text-decoration: none; }
