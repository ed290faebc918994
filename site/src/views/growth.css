.axes { margin-top: -0.6rem; }
.charts { display: grid; grid-template-columns: repeat(auto-fill, minmax(min(13rem, 45%), 1fr)); gap: 1.1rem 1.25rem; }
figure { display: flex; flex-direction: column; align-items: start; gap: 0.3rem; margin: 0; }
.ceiling { margin: -0.3rem 0 -0.2rem; font-size: 0.75rem; }
figcaption { margin: 0; font-size: 0.8rem; color: var(--muted-foreground); }
figcaption.danger { color: var(--destructive); }

svg { width: 100%; overflow: visible; background: var(--muted); }
polygon.kept { fill: var(--silt); }
polygon.returned { fill: var(--breach); }
circle { fill: var(--foreground); stroke: var(--card); }
.level { stroke: var(--foreground); stroke-width: 0.75; stroke-dasharray: 3 3; }
.now { stroke: var(--input); stroke-width: 0.5; }

.dashes { width: 1.4rem; border-top: 1px dashed var(--foreground); }
.dot { width: 0.45rem; height: 0.45rem; border-radius: 50%; background: var(--foreground); }
