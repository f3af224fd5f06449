:global(dialog.help) { width: 46rem; max-width: calc(100vw - 2rem); }
header { display: flex; flex-wrap: wrap; align-items: center; justify-content: space-between; gap: 0.5rem; }
h2 { margin: 0; }
