.diagram { display: block; width: 100%; background: var(--card); }

.stream { cursor: pointer; }
.bed { fill: var(--water); opacity: 0.3; transition: opacity 0.2s; }
.stream:hover .bed { opacity: 0.5; }
.dry { fill: none; stroke: var(--input); stroke-dasharray: 2 4; }

.current {
  fill: none;
  stroke: white;
  stroke-width: 1.5;
  stroke-linecap: round;
  stroke-dasharray: 9 31;
  opacity: 0.7;
  pointer-events: none;
  animation: run 1.6s linear infinite;
}

@keyframes run { to { stroke-dashoffset: -40; } }
@media (prefers-reduced-motion: reduce) { .current { animation: none; } }

.tank { cursor: pointer; outline: none; }
.tank:hover .rim { stroke: var(--foreground); stroke-width: 1.5; }
.tank:is(.chosen, :focus-visible) .rim { stroke: var(--foreground); stroke-width: 2.5; }

.label { fill: var(--muted); }
.rim { fill: none; stroke: var(--input); stroke-width: 0.75; }
.name { font-size: 13px; font-weight: 600; fill: var(--foreground); }
.summary { font-size: 11px; fill: var(--muted-foreground); }

:is(.passed, .kept, .returned) rect { stroke: #ffffff66; stroke-width: 0.5; }
.note, .sum { dominant-baseline: central; fill: white; }
.note { font-size: 10px; }
.sum { font-size: 12px; font-weight: 600; text-anchor: end; }
.passed rect { fill: var(--water); }
.kept rect { fill: var(--silt); }
.kept text { fill: #382704; }
.returned rect { fill: var(--breach); }

/* The current runs backward from a company that can't pay. */
.broken .bed { fill: var(--breach); }
.broken .current { animation-direction: reverse; }
.hatch { fill: var(--breach); opacity: 0.35; }
.failed .label { fill: var(--destructive-soft); }
.failed :is(.name, .summary) { fill: var(--destructive); }
.failed .name { text-decoration: line-through; }
.tank.failed .rim { stroke: var(--destructive); stroke-dasharray: 5 3; }

.strand { fill: var(--water); opacity: 0.7; }
.strand.doomed { fill: var(--breach); opacity: 0.55; }
.swatch.thread { width: 1.4rem; height: 0.35rem; background: var(--water); opacity: 0.7; }
.thread.doomed { background: var(--breach); }
.stream, .tank { transition: opacity 0.2s; }
.aside:not(:hover, :focus-visible) { opacity: 0.4; }
