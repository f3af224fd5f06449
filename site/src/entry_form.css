.entry {
  display: grid;
  grid-template-columns: minmax(0, 1.7fr) minmax(0, 1fr) minmax(0, 1fr) 13.5rem 13.5rem;
  align-items: end;
  gap: 0.4rem 0.75rem;
  max-width: none;
}

label { font-size: 1.1rem; font-weight: 700; line-height: 1.7; gap: 0; }

.entry :global(input:not([type="checkbox"])), .points, button {
  width: 100%;
  height: 3.75rem;
  margin: 0;
  align-self: end;
  border: 2px solid var(--ink);
  border-radius: var(--radius);
}

.entry :global(input:not([type="checkbox"])) {
  background: white;
  font-size: 1.9rem;
  font-weight: 700;
}

.entry :global(input::placeholder) { color: #6b6459; font-weight: 400; opacity: 1; }

.entry :global(input[aria-invalid="true"]) {
  border-color: var(--alarm);
  outline-color: var(--alarm);
}

.suggestion { font-size: 1.5rem; }

.length { position: relative; }

.reading {
  position: absolute;
  inset: -0.4rem auto auto 4.2rem;
  color: var(--primary-text);
  font-size: 1.45rem;
  font-weight: 700;
}

.points, button {
  display: flex;
  align-items: center;
  gap: 0.6rem;
  padding: 0 0.9rem;
  font-size: 1.15rem;
  font-weight: 700;
  white-space: nowrap;
}

.points { background: white; cursor: pointer; }
.points input { flex: none; width: 1.3rem; height: 1.3rem; margin: 0; }
.points.repeated { background: #fff3c4; border-style: dashed; }
.points:has(:checked) { background: #ffdb58; }
kbd, .keys { margin-inline-start: auto; }

.points kbd {
  padding-inline: 0.45em;
  border-color: currentColor;
  color: inherit;
  font-size: 1.15rem;
}

.undo { height: 2.5rem; border-width: 1px; font-size: 1.05rem; }

/* A press on a disabled button would take the cursor, and the page wouldn't hear of it. */
.undo:disabled { pointer-events: none; }

.hint {
  grid-column: 1 / -2;
  align-self: center;
  margin: 0;
  font-size: 1.1rem;
  color: var(--soft-ink);
}

.problem { color: var(--alarm); font-weight: 700; }

@media (width < 60rem) {
  .entry { grid-template-columns: repeat(2, minmax(0, 1fr)); row-gap: 0.6rem; }
  .maker { grid-column: 1 / -1; }
  .hint, .undo { grid-column: 1 / -1; }
  .hint { min-height: 2lh; }
}

@media (width < 32rem) {
  kbd, .keys { display: none; }
}
