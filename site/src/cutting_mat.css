svg {
  flex: none;
  width: calc(23.5 * var(--letter));
  height: calc(21 * var(--letter));
  overflow: visible;
}

rect { fill: white; stroke: var(--ink); stroke-width: 0.9; stroke-dasharray: 2.5 1.5; }
text { fill: var(--ink); font-size: 13px; font-weight: 700; }

@media (width < 40rem) {
  svg { display: none; }
}
