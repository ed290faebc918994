.stream { cursor: pointer; transition: opacity 0.2s; }
.bed { fill: var(--water); opacity: 0.3; transition: opacity 0.2s; }
.stream:hover .bed { opacity: 0.5; }
.dry { fill: none; stroke: var(--input); stroke-dasharray: 2 4; }

/* The current comes to rest after a while, so that an idle page costs no battery. */
.current {
  fill: none;
  stroke: white;
  stroke-width: 1.5;
  stroke-linecap: round;
  stroke-dasharray: 9 31;
  opacity: 0.7;
  pointer-events: none;
  animation: run 1.6s linear 12;
}

@keyframes run { to { stroke-dashoffset: -40; } }
@keyframes ebb { to { stroke-dashoffset: 40; } }
@media (prefers-reduced-motion: reduce) { .current { animation-play-state: paused; } }

/* The current runs backward from a company that can't pay. */
.broken .bed { fill: var(--breach); }
.broken .current { animation-name: ebb; }

.strand { fill: var(--water); opacity: 0.7; }
.strand.doomed { fill: var(--breach); opacity: 0.55; }
.aside:not(:hover) { opacity: 0.4; }
