.toolbar, .roles, .history { display: flex; flex-wrap: wrap; gap: 6px; align-items: center }
.toolbar { padding: 8px 12px; border-bottom: 1px solid var(--rule); background: var(--card) }
.history { gap: 0; margin-left: auto }

input { width: 7.5rem; font-variant-numeric: tabular-nums }

.role {
  --tone: transparent;
  border-color: color-mix(in srgb, var(--tone) 45%, var(--rule));
  background: color-mix(in srgb, var(--tone) 11%, var(--card));
}

.role:enabled:hover { background: color-mix(in srgb, var(--tone) 24%, var(--card)) }
.is-value { --tone: var(--value) }
.is-heading { --tone: var(--heading) }
.is-total { --tone: var(--total) }
.is-footnote { --tone: var(--footnote) }

@media (width < 720px) {
  .roles { order: 1; flex-wrap: nowrap; gap: 4px; width: 100% }
  .role { flex: auto; padding-inline: 4px; font-size: 13px }
}
