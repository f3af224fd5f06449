svg { flex: none; width: 3.5rem; height: 3.5rem; }
ul:empty { display: none; }
button { min-height: 3rem; font-size: 1.1rem; }

li { display: flex; flex-flow: row wrap; align-items: center; }

.spare { flex: 1 1 10rem; font-size: 1.15rem; overflow-wrap: anywhere; }

/* Hand back keeps to the edge, so that it doesn't slide under the pointer when Move goes. */
.buttons { flex: none; display: flex; align-items: center; gap: 0.5rem; margin-inline-start: auto; }

.why {
  color: var(--deep);
  font-size: clamp(1.15rem, 2.5vw, 1.5rem);
  font-weight: 700;
  line-height: 1.3;
}

.idea {
  display: flex;
  flex-wrap: wrap;
  align-items: center;
  justify-content: space-between;
  gap: 0.75rem;
  padding: 0.75rem 1rem;
  border: 2px dashed #a87b00;
  border-radius: var(--radius);
  background: #fff3c4;
  font-size: 1.3rem;
}
