a.row-link { color: var(--primary-text); font-weight: 600 }

/* A table cuts a long cell short, and any part of an address may be what tells two brides apart. */
.who { display: grid; min-width: 14rem; white-space: normal; overflow-wrap: anywhere }
.email { font-weight: 400 }

/* A queue's cells wrap, so that a tablet shows all of its columns. */
.queue :global(td) { white-space: normal }
.queue a.row-link, .queue .style { display: inline-block; min-width: 4.5rem; overflow-wrap: anywhere }
