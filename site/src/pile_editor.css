.pair { display: grid; grid-template-columns: repeat(2, minmax(0, 1fr)); gap: 0.3rem 1rem; }
small { grid-column: 1 / -1; color: var(--soft-ink); }

.dyes { display: grid; grid-auto-flow: column; grid-auto-columns: minmax(0, 1fr); gap: 0.4rem; }

.dyes button {
  width: 100%;
  min-width: 0;
  height: 2.5rem;
  padding: 0;
  border: 3px solid white;
  background: var(--dye);
}

.dyes [aria-pressed="true"] { box-shadow: 0 0 0 3px var(--ink); }
