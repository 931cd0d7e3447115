.makeups { display: grid; grid-template-columns: 1fr 1fr; gap: 5px }
.makeups button { font-size: 12.5px }

.makeups [aria-pressed="true"] {
  border-color: var(--total);
  background: color-mix(in srgb, var(--total) 12%, var(--card));
  box-shadow: 0 0 0 1px var(--total);
}
