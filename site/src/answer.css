/* Everything here is sized in units of --letter, so the answer grows with the window, and keeps
   one height whatever it says. The fields below it then never move. */
.answer {
  --letter: min(1vw, 1.6vh, 1.1rem);
  display: flex;
  align-items: center;
  gap: calc(2 * var(--letter));
  min-height: calc(26.5 * var(--letter));
  padding: calc(1.4 * var(--letter)) calc(3 * var(--letter));
  border: calc(0.5 * var(--letter)) solid var(--dye);
  border-radius: 1.25rem;
  outline: 2px dashed var(--dye);
  outline-offset: calc(-1.1 * var(--letter));
  background: var(--wash);
}

.words { flex: 1; min-width: 0; overflow-wrap: anywhere; }
p, h2 { margin: 0; }

h2 {
  color: var(--deep);
  font: 800 calc(10.5 * var(--letter)) / 1.12 var(--font-sans);
  letter-spacing: -0.03em;
}

h2.long { font-size: calc(6.6 * var(--letter)); }

.about, .more { font-size: max(1.1rem, 2 * var(--letter)); line-height: 1.4; }

.about :global(b) {
  margin-inline-end: 0.3em;
  padding: 0.1em 0.5em;
  border-radius: 0.3em;
  background: var(--ink);
  color: white;
}

.advice {
  font-size: calc(4.1 * var(--letter));
  font-weight: 700;
  line-height: 1.15;
  letter-spacing: -0.015em;
}

.reason, .long + .advice { font-size: calc(3.2 * var(--letter)); }

@media (prefers-reduced-motion: no-preference) {
  .answer > * { animation: settle 220ms ease-out; }
}

@keyframes settle {
  from { opacity: 0.35; }
}

@media (width < 40rem) {
  .answer { --letter: 1.75vw; min-height: 15.5rem; padding-block: 0.9rem; }
  h2 { font-size: 12vw; }
  h2.long { font-size: 9vw; }
}
