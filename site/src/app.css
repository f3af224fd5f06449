.page { max-width: 112rem; margin-inline: auto; padding: 0.6rem clamp(0.75rem, 2vw, 2rem) 1rem; }

header { display: flex; flex-wrap: wrap; align-items: center; gap: 0.5rem 1.5rem; margin-bottom: 0.7rem; }
h1 { margin: 0 auto 0 0; font-size: 1.5rem; }

.sorting { display: grid; grid-template-columns: minmax(0, 1fr); gap: 0.75rem; }
