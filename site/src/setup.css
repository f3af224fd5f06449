.setup {
  display: grid;
  grid-template-columns: repeat(auto-fit, minmax(min(28rem, 100%), 1fr));
  align-items: start;
  gap: 1rem;
}

fieldset { min-width: 0; margin: 0; padding: 0; border: 0; }
legend { margin-bottom: 0.4rem; font-size: 1.1rem; font-weight: 700; }

.choices { display: flex; flex-wrap: wrap; gap: 0.35rem; }
.choices button { min-width: 3.6rem; height: 3rem; padding: 0 0.5rem; font-size: 1.35rem; }
.choices [aria-pressed="true"] { background: var(--ink); color: white; }

.swatch {
  flex: none;
  width: 2.5rem;
  height: 2.5rem;
  border-radius: 0.4rem;
  outline: 1.5px dashed white;
  outline-offset: -5px;
  background: var(--dye);
}

.summary { flex: 1; font-size: 1.2rem; }
.summary small { color: var(--soft-ink); font-size: 1rem; }
