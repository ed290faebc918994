.stream { cursor: pointer; transition: opacity 0.2s; }
.bed { fill: var(--water); opacity: 0.3; transition: opacity 0.2s; }
.stream:hover .bed { opacity: 0.5; }
.dry { fill: none; stroke: var(--input); stroke-dasharray: 2 4; }

.current {
  fill: none;
  stroke: white;
  stroke-width: 1.5;
  stroke-linecap: round;
  stroke-dasharray: 9 31;
  opacity: 0.7;
  pointer-events: none;
  animation: run 1.6s linear infinite;
}

@keyframes run { to { stroke-dashoffset: -40; } }
@media (prefers-reduced-motion: reduce) { .current { animation: none; } }

/* The current runs backward from a company that can't pay. */
.broken .bed { fill: var(--breach); }
.broken .current { animation-direction: reverse; }

.strand { fill: var(--water); opacity: 0.7; }
.strand.doomed { fill: var(--breach); opacity: 0.55; }
.aside:not(:hover) { opacity: 0.4; }
