.answers { display: flex; flex-basis: 100%; min-width: 0; flex-wrap: wrap; gap: 4px 8px; align-items: center }
span { overflow-wrap: anywhere }

.label {
  flex: 0 1 16em;
  min-width: 0;
  overflow: hidden;
  text-overflow: ellipsis;
  white-space: nowrap;
}
