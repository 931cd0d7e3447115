svg { position: absolute; inset: 0; z-index: 2; max-width: none; fill: none; pointer-events: none }

.selection {
  fill: color-mix(in srgb, var(--foreground) 6%, transparent);
  stroke: var(--foreground);
  stroke-width: 2;
}
