h2, h3 { outline: none; }
.stage { display: grid; grid-template-columns: minmax(0, 1fr); gap: 0.6rem 1.5rem; }
.stage, .upshot { padding-top: 0.75rem; border-top: 1px solid var(--border); }
.upshot { font-weight: 600; }

header { display: flex; align-items: center; gap: 0.4rem; }
h3 { flex: auto; font-size: 1.05rem; }

dl { display: flex; flex-wrap: wrap; gap: 0.3rem 2rem; margin: 0; }
dt { font-size: 0.8rem; font-weight: normal; color: var(--muted-foreground); }
dd { margin: 0; font-weight: 600; }

.sellers { display: grid; align-content: start; gap: 0.5rem; margin: 0; padding: 0; }
.sellers li { display: grid; grid-template-columns: minmax(0, 1fr) auto; gap: 0 0.5rem; margin: 0; }

@media (min-width: 48rem) {
  .stage { grid-template-columns: minmax(0, 5fr) minmax(0, 3fr); }
  header, dl { grid-column: 1 / -1; }
}

@media (max-width: 32rem) {
  dl { gap: 0; }
  dl div { display: flex; align-items: baseline; justify-content: space-between; width: 100%; }
}
