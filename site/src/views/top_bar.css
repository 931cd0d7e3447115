header {
  display: flex;
  flex-wrap: wrap;
  gap: 8px 12px;
  align-items: center;
  padding: 8px 12px;
  border-bottom: 1px solid var(--rule);
}

h1 { margin: 0; font-size: 21px; letter-spacing: 0 }
p { margin: 3px 0 0 }
.actions { display: flex; flex-wrap: wrap; gap: 6px; margin-left: auto }
.alert { flex-basis: 100%; margin: 0 }
.example { display: grid; padding-block: 4px; text-align: left }

@media (width < 1100px) { p { display: none } }
