.pair { display: grid; grid-template-columns: repeat(2, minmax(0, 1fr)); align-items: end; gap: 0.4rem 0.75rem; }
.pair small { grid-column: 1 / -1; }
.pair input, .pair :global(select), .segmented { width: 100%; }
.segmented button { flex: 1; }

/* The notice changes at every key, so it gets enough room not to move the buttons. */
.contract :global(.alert) { min-height: 5.25rem; align-items: center; overflow-wrap: anywhere; }
