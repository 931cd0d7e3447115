.heading { color: color-mix(in srgb, var(--tone) 75%, var(--foreground)) }
.heading, .footnotes { display: block; max-width: 16rem; overflow: hidden; text-overflow: ellipsis }

/* It sits at the end of the row of tabs. */
.table-search { position: absolute; top: 5px; right: 12px }
