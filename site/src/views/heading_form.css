.spreads { display: grid; grid-template-columns: repeat(4, 1fr); gap: 5px }
.spreads button { flex-direction: column; gap: 4px; height: auto; padding: 7px 0 4px; font-size: 11px }

.spreads [aria-pressed="true"] {
  border-color: var(--heading);
  background: color-mix(in srgb, var(--heading) 8%, var(--card));
  box-shadow: 0 0 0 1px var(--heading);
}

svg { width: 38px; height: 26px }
rect { fill: var(--rule) }
.covered { fill: color-mix(in srgb, var(--heading) 40%, transparent) }
.source { fill: var(--heading) }
