.diagram { display: block; width: 100%; background: var(--card); }
.hatch { fill: var(--breach); opacity: 0.35; }
.swatch.thread { width: 1.4rem; height: 0.35rem; background: var(--water); opacity: 0.7; }
.thread.doomed { background: var(--breach); }
