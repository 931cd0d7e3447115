.answers { display: flex; flex-basis: 100%; flex-wrap: wrap; gap: 4px 8px; align-items: center }
span { overflow-wrap: anywhere }
