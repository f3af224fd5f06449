@import "stet/look";

@palette { color: #2b4590; gray: warm; buttons: ink }

/* The page is always dark on light, since a dark screen is a mirror in the sun. */
:root {
  --radius: 0.6rem;
  --font-size: 1.0625rem;
  --font-heading: "Iowan Old Style", "Palatino Linotype", Palatino, Georgia, serif;
  --ink: #1c1813;
  --soft-ink: #453f36;
  --seam: #cfc5b0;
  --alarm: #a3160f;
}

/* A page scrolls by whole pixels, which could otherwise leave part of one out of view. */
html { scroll-padding: 1px; }

body { color: var(--ink); }
h2 { font-family: var(--font-heading); }
dialog h2, dialog p { overflow-wrap: anywhere; }
kbd { border-color: currentColor; color: inherit; }
:focus-visible { outline: 4px solid #2b59d9; outline-offset: 1px; }

.dye-indigo { --dye: #2f4da3; --contrast: #f0b93a; }
.dye-marigold { --dye: #e59a12; --contrast: #b5451f; }
.dye-poppy { --dye: #cf3626; --contrast: #f3c552; }
.dye-fern { --dye: #3d8442; --contrast: #e9cf5a; }
.dye-plum { --dye: #833b8f; --contrast: #f0a3a8; }
.dye-teal { --dye: #12858c; --contrast: #f28f62; }
.dye-rose { --dye: #dc5f8f; --contrast: #9cc28a; }
.dye-walnut { --dye: #7a5033; --contrast: #8fc0cc; }
.dye-wicker { --dye: #7d776c; --contrast: #d9bf8c; }

[class*="dye-"] {
  --deep: color-mix(in oklab, var(--dye) 58%, black);
  --pale: color-mix(in oklab, var(--dye) 36%, white);
  --wash: color-mix(in oklab, var(--dye) 6%, white);
}

/* A white sheet on the table, for the screens other than the one for sorting. */
.sheet {
  --background: white;
  display: grid;
  grid-template-columns: minmax(0, 1fr);
  align-content: start;
  gap: 1rem;
  padding: clamp(1rem, 2vw, 1.5rem);
  border: 1px solid var(--seam);
  border-radius: 1rem;
  background: white;
}

.sheet h2 { margin: 0; font-size: 1.8rem; }
.sheet p { margin: 0; }

.sheet > header {
  display: flex;
  flex-wrap: wrap;
  align-items: center;
  justify-content: space-between;
  gap: 0.75rem;
}
