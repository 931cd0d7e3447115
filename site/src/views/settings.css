section { gap: 6px }
.level { display: flex; align-items: center }
.level input { flex: 1; min-width: 0 }
.level button { flex: none; justify-content: start; min-width: 124px; padding-inline: 8px; font-size: 12.5px; font-weight: 400 }
.nested { margin-left: 17px; font-size: 12.5px }
