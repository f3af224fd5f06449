.page { max-width: 112rem; margin-inline: auto; padding: 0.6rem clamp(0.75rem, 2vw, 2rem); }

header {
  display: flex;
  flex-wrap: wrap;
  align-items: center;
  gap: 0.5rem 1.5rem;
  margin-bottom: 0.7rem;
}

h1 { margin: 0 auto 0 0; font-size: 1.5rem; }

.sorting { display: grid; grid-template-columns: minmax(0, 1fr); gap: 0.75rem; }

header :global([role="tablist"]) {
  flex-wrap: wrap;
  gap: 0.25rem;
  margin: 0;
  padding: 0;
  border: 0;
  box-shadow: none;
  overflow: visible;
}

header :global([role="tab"]) {
  margin: 0;
  padding: 0.4rem 0.9rem;
  border: 0;
  border-radius: 2rem;
  box-shadow: none;
  color: var(--ink);
  font-size: 1.1rem;
  font-weight: 700;
}

header :global([role="tab"][aria-selected="true"]) { background: var(--ink); color: white; }
main :global([role="tabpanel"]) { margin: 0; padding: 0; }

@media (width < 40rem) {
  header { gap: 0.4rem; }
  h1 { font-size: 1.3rem; }

  header :global([role="tablist"]) {
    order: 1;
    width: 100%;
    justify-content: space-between;
    gap: 0;
  }

  header :global([role="tab"]) { padding-inline: 0.4rem; font-size: 0.85rem; }
}

@media print {
  header { display: none; }
}
