.tower { font-size: 0.75rem; }
.plot, .across { margin: 0 3.75rem 0 3.25rem; }
.plot { position: relative; box-sizing: content-box; border: 1px solid var(--input); border-top: 0; }
.across { display: flex; justify-content: space-between; color: var(--muted-foreground); }
.uncovered { margin-top: 0.3rem; font-size: 0.82rem; }

.edge { position: absolute; right: 100%; display: flex; align-items: center; gap: 0.2rem; height: 0; white-space: nowrap; color: var(--muted-foreground); }
.edge::after { content: ""; width: 0.3rem; border-top: 1px solid var(--input); }

.block {
  position: absolute;
  container-type: size;
  min-width: 3px;
  min-height: 3px;
  padding: 0;
  border-radius: 0;
  font-size: inherit;
  color: white;
  background: var(--water);
  box-shadow: inset -1px 1px var(--card);
}

.block:is(:hover, :focus-visible) { z-index: 1; outline: 2px solid var(--foreground); }
.block > span { position: absolute; inset: 0; display: flex; flex-flow: column; align-items: center; justify-content: center; gap: 0 0.3rem; overflow: hidden; line-height: 1.2; }
.block :is(b, small) { max-inline-size: 100%; overflow: hidden; font-size: inherit; text-overflow: ellipsis; white-space: nowrap; color: inherit; }
.block small { flex: none; }

/* The line passes behind a name, which would otherwise look struck out. */
.block :is(b, small) { z-index: 3; background: var(--water); }
.block.failed :is(b, small) { background: var(--breach); }
.block.failed { background: repeating-linear-gradient(45deg, #0000 0 6px, #0003 6px 9px) var(--breach); }
.failed b { text-decoration: line-through; }

@container (max-height: 2rem) {
  .block > span { flex-flow: row; }
}

/* A narrow block has its name up its side. */
@container (max-width: 4rem) and (max-aspect-ratio: 1) {
  .block > span { flex-flow: row; writing-mode: vertical-rl; rotate: 180deg; font-size: min(1em, 100cqw); }
}

.waterline { position: absolute; z-index: 2; left: 0; right: -0.3rem; margin-bottom: -1px; border-top: 2px dashed var(--foreground); pointer-events: none; }
.waterline span { position: absolute; left: 100%; width: 3.6rem; padding-left: 0.2rem; line-height: 1.2; translate: 0 -50%; }
