.tower { font-size: 0.75rem; }
.plot, .across { margin: 0 3.75rem 0 3.25rem; }
.plot { position: relative; box-sizing: content-box; border: 1px solid var(--input); border-top: 0; }
.across { display: flex; justify-content: space-between; color: var(--muted-foreground); }
.uncovered { margin-top: 0.3rem; font-size: 0.82rem; }

.edge { position: absolute; right: 100%; display: flex; align-items: center; gap: 0.2rem; height: 0; white-space: nowrap; color: var(--muted-foreground); }
.edge::after { content: ""; width: 0.3rem; border-top: 1px solid var(--input); }

.block {
  position: absolute;
  container-type: size;
  min-width: 3px;
  min-height: 3px;
  padding: 0;
  border-radius: 0;
  font-size: inherit;
  color: white;
  background: var(--water);
  box-shadow: inset -1px 1px var(--card);
}

.block:is(:hover, :focus-visible) { z-index: 1; outline: 2px solid var(--foreground); }

/* The inset keeps neighbors' labels apart. */
.block > span { position: absolute; inset: 0; inset-inline: 3px; display: flex; flex-flow: column; align-items: center; justify-content: center; gap: 0 0.3rem; overflow: clip; line-height: 1.2; }
.block :is(b, small) { max-inline-size: 100%; overflow: hidden; font-size: inherit; text-overflow: ellipsis; white-space: nowrap; color: inherit; }

/* The line passes behind a name, which would otherwise look struck out. */
.block :is(b, small) { z-index: 3; background: var(--water); }
.block.failed :is(b, small) { background: var(--breach); }
.block.failed { background: repeating-linear-gradient(45deg, #0000 0 6px, #0003 6px 9px) var(--breach); }
.failed b { text-decoration: line-through; }

/* A narrow block has its name up its side. */
@container (max-width: 4rem) and (max-aspect-ratio: 1) {
  .block > span { flex-flow: row wrap; align-content: center; writing-mode: vertical-rl; rotate: 180deg; font-size: min(1em, (100cqw - 2px) / 1.2); }
}

/* Here there's room for one line. If the share doesn't fit after the name, it wraps out of sight. */
@container (max-height: 2rem) or ((max-width: 2rem) and (max-aspect-ratio: 1)) {
  .block > span { flex-flow: row wrap; align-content: start; block-size: 1lh; margin-block: auto; }
}

/* In a small block an ellipsis would crowd out the name, so that stops at the last letter that fits. */
@container (max-width: 2.5rem) and (max-height: 2.5rem) {
  .block b { max-block-size: 1lh; white-space: normal; line-break: anywhere; }
}

.waterline { position: absolute; z-index: 2; left: 0; right: -0.3rem; margin-bottom: -1px; border-top: 2px dashed var(--foreground); pointer-events: none; }
.waterline span { position: absolute; left: 100%; width: 3.6rem; padding-left: 0.2rem; line-height: 1.2; translate: 0 -50%; }
