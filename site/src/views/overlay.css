svg { position: absolute; inset: 0; z-index: 1; max-width: none; fill: none; pointer-events: none }

.selection {
  fill: color-mix(in srgb, var(--foreground) 6%, transparent);
  stroke: var(--foreground);
  stroke-width: 2;
}

.thread { stroke: var(--tone); stroke-width: 2; stroke-linejoin: round; animation: appear 200ms }
.thread circle { fill: var(--card) }
.rival polyline { stroke-dasharray: 4 4 }

@keyframes appear { from { opacity: 0 } }
