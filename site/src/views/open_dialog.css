.open { width: min(760px, 100vw - 24px); max-width: none }
h2, p { margin: 0 }

textarea {
  height: 150px;
  field-sizing: fixed;
  font: 12.5px/1.5 ui-monospace, monospace;
  tab-size: 14;
}

textarea::placeholder { white-space: normal }
table { display: table; width: 100%; table-layout: fixed; border-collapse: collapse; font-size: 12px }

td {
  height: 24px;
  padding: 0 6px;
  border: 1px solid var(--rule);
  overflow: hidden;
  text-overflow: ellipsis;
  white-space: nowrap;
}
