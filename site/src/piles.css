.piles {
  display: grid;
  grid-template-columns: repeat(auto-fit, minmax(10rem, 1fr));
  gap: 0.75rem;
  margin: 0;
  padding: 0;
  list-style: none;
}

.pile {
  display: grid;
  grid-template: auto 1fr / minmax(0, 3fr) minmax(0, 2fr);
  align-items: center;
  margin: 0;
  overflow: hidden;
  border: 1px solid var(--seam);
  border-radius: 0.8rem;
  background: white;
}

.latest { border-color: var(--deep); box-shadow: 0 0 0 4px var(--deep); }

header {
  grid-column: 1 / -1;
  display: flex;
  flex-wrap: wrap;
  justify-content: space-between;
  gap: 0 0.5rem;
  padding: 0.35rem 0.7rem;
  border-bottom: 4px solid var(--dye);
  background: var(--pale);
}

h3, header p {
  margin: 0;
  font: 700 clamp(1.05rem, 1.7vw, 1.5rem) / 1.4 var(--font-sans);
  overflow-wrap: anywhere;
}

.picture { height: clamp(5.5rem, min(50vh - 14.5rem, 14vw), 18rem); padding: 0.5rem 0 0.5rem 0.5rem; }
.needs { margin: 0; padding-inline: 0.3rem; text-align: center; line-height: 1.2; }

strong {
  display: block;
  color: var(--deep);
  font-size: clamp(2rem, min(3.7vw, 6vh), 4.2rem);
  font-weight: 800;
  line-height: 1.05;
}

.full { display: grid; gap: 0.3rem; padding: 0.3rem 0.3rem 0.3rem 0; }
.full .needs { padding: 0; }
.full strong { display: inline; font-size: 1.3rem; }
button { width: 100%; min-width: 0; height: 2.75rem; padding: 0; font-size: 1rem; font-weight: 700; }
