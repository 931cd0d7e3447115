ul { display: grid; grid-template-columns: minmax(0, 1fr); gap: 6px; margin: 10px 0 0; padding: 0; list-style: none }
p { margin: 0 }

li {
  --tone: var(--total);
  display: flex;
  flex-wrap: wrap;
  gap: 4px 16px;
  justify-content: space-between;
  margin: 0;
  padding: 8px 12px;
  border-radius: var(--radius);
  background: color-mix(in srgb, var(--tone) 11%, transparent);
}

small { flex-basis: 100% }
.serious { --tone: var(--bad) }
.links { display: flex; flex-wrap: wrap; gap: 12px }
.rows { flex-basis: 100%; min-width: 0; gap: 4px }
[aria-current] { font-weight: 700 }
