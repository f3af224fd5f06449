button { flex: none; min-height: 3rem; margin-block: 0.25rem; font-size: 1.1rem; }
small { color: var(--soft-ink); font-size: 1rem; }
