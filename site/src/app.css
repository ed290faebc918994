.page {
  --gutter: max(clamp(0.75rem, 2vw, 1.5rem), (100% - 100rem) / 2);
  --band: 14rem;
  min-height: 100dvh;
  background: linear-gradient(var(--deep), var(--deep)) top / 100% var(--band) no-repeat var(--ground);
}

.masthead {
  display: flex;
  flex-wrap: wrap;
  align-items: center;
  justify-content: space-between;
  gap: 0.75rem 2rem;
  padding: 1rem var(--gutter) 0;
  color: white;
  background: var(--deep);
}

hgroup { display: flex; flex-flow: row wrap; align-items: center; gap: 0.1rem 1.25rem; }
hgroup p { margin: 0; color: var(--foam); }
h1 { display: flex; align-items: center; gap: 0.6rem; font-size: 1.65rem; }
h1 :global(svg) { color: var(--surf); }

.flood-bar { padding: 0.6rem var(--gutter) 0.8rem; background: var(--deep); }

/* Where there's room, the slider stays in reach of the charts and tables that it moves. */
@media screen and (min-width: 48rem) and (min-height: 44rem) {
  .flood-bar { position: sticky; top: 0; z-index: 10; }
  main :global(*) { scroll-margin-top: 8rem; }
}

main {
  display: grid;
  grid-template-columns: minmax(0, 1fr) 23rem;
  grid-template-rows: auto 1fr;
  align-items: start;
  gap: 1rem;
  padding: 0 var(--gutter) 3rem;
}

aside { display: grid; grid-row: span 2; gap: 1rem; }
.details { display: grid; grid-template-columns: minmax(0, 1fr); gap: 1rem; }
aside .panel, .program { outline: none; }
.guide { gap: 0.5rem; font-size: 0.85rem; }
.books { grid-column: 1 / -1; }

/* While she's using the tables, they're what holds still as the panels above them grow. */
main:has(.books:focus-within) > :not(.books) { overflow-anchor: none; }

@media (max-width: 68rem) {
  main { grid-template: none / minmax(0, 1fr); }
  aside { display: contents; }
  .guide { order: 1; }
  .page { --band: 23rem; }
}
