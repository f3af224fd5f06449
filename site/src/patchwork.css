.quilt { display: block; width: 100%; height: 100%; }

.ground { fill: var(--pale); }
.main { fill: var(--dye); }
.accent { fill: var(--contrast); }

.gap {
  fill: var(--wash);
  stroke: var(--dye);
  stroke-width: 0.35;
  stroke-dasharray: 1.4 1.4;
  stroke-dashoffset: 0.7;
}
