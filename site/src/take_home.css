article.sheet {
  grid-template-columns: minmax(0, 1fr) minmax(0, 2.2fr);
  gap: 1rem 2rem;
  margin-top: 1rem;
  border-top: 0.6rem solid var(--dye);
  overflow-wrap: anywhere;
}

article.sheet h2 { color: var(--deep); font-size: 2.4rem; }

.picture { width: 13rem; margin-block: 0.75rem; }
.picture :global(svg) { max-height: 18rem; }
.credit { font-family: var(--font-heading); font-size: 1.15rem; font-style: italic; }

ul { margin: 0; padding: 0; list-style: none; }

li {
  display: flex;
  flex-wrap: wrap;
  justify-content: space-between;
  gap: 0 1rem;
  margin: 0;
  padding-block: 0.4em;
  border-bottom: 1px dashed var(--seam);
  font-size: 1.15rem;
  break-inside: avoid;
}

li :global(b) { display: inline-block; min-width: 3.6em; }

.trim { margin-inline-start: auto; }

/* A box to tick when the block has been cut. */
.to-trim .trim::after {
  content: "";
  display: inline-block;
  width: 0.9em;
  height: 0.9em;
  margin-inline-start: 0.6em;
  border: 1.5px solid;
  vertical-align: -0.1em;
}

.to-trim .trim { font-weight: 700; }

@media screen and (width < 45rem) {
  article.sheet { grid-template-columns: minmax(0, 1fr); }
}

@media print {
  .introduction { display: none; }
  article + article { break-before: page; }
  li, .facts { font-size: 0.8rem; }
}
