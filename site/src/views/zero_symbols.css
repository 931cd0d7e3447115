#zero-symbols { display: flex; flex-wrap: wrap; gap: 6px; align-items: center }
#zero-symbols button { max-width: 100% }
#zero-symbols span { overflow: hidden; text-overflow: ellipsis }
