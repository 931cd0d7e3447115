.scroller {
  flex: 1;
  min-height: 0;
  overflow: auto;
  background: var(--desk);
  scroll-padding: 28px 0 0 44px;
}

.paper { position: relative; isolation: isolate }

table {
  display: table;
  width: 100%;
  margin: 0;
  table-layout: fixed;
  border-collapse: separate;
  border-spacing: 0;
  font-size: 13.5px;
  font-variant-numeric: tabular-nums;
  outline: none;
  user-select: none;
  -webkit-user-select: none;
}

/* geometry.stet counts on this height. */
th {
  position: sticky;
  z-index: 3;
  box-sizing: border-box;
  height: 28px;
  padding: 0;
  border: solid var(--rule);
  border-width: 0 1px 1px 0;
  background: var(--desk);
  color: var(--muted-foreground);
  font-size: 11px;
  font-weight: 500;
  text-align: center;
  vertical-align: middle;
}

thead th { top: 0; z-index: 4 }
tr > th:first-child { left: 0 }
thead th:first-child { z-index: 5 }
th button { display: block; width: 100%; height: 27px; text-align: center; cursor: pointer }
th:hover { color: var(--foreground) }
table:focus-visible thead th:first-child { box-shadow: inset 0 0 0 2px var(--ring) }

/* It goes under a row's number, and beside a column's letter. */
.of-which { margin-left: 6px; color: var(--foreground); font-size: 9px; font-style: italic }
tbody th button { line-height: 12px }
tbody .of-which { display: block; margin: 0 }
