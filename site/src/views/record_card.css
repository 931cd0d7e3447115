.figure { font: 600 30px/1.1 var(--font-heading) }
.note { padding-left: 8px; border-left: 3px solid var(--rule); font-size: 12.5px; font-style: italic }

.rivals {
  display: grid;
  gap: 6px;
  padding: 10px;
  border-radius: var(--radius);
  background: color-mix(in srgb, var(--dispute) 13%, transparent);
  text-align: left;
}

.rivals button { height: auto; background: var(--dispute); color: var(--card); white-space: normal }
.rivals label { font-size: 12.5px }
