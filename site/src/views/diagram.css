.diagram { display: block; width: 100%; background: var(--card); }
.hatch { fill: var(--breach); opacity: 0.35; }
.swatch.thread { width: 1.4rem; height: 0.35rem; background: var(--water); opacity: 0.7; }
.thread.doomed { background: var(--breach); }

/* The zoom buttons go below the picture, beside the legend, where they can't cover a company. */
.picture :global(.zoomable-buttons) { inset: calc(100% + 0.45rem) 0 auto auto; }
.legend { min-height: 1.5rem; padding-inline-end: 8rem; }
