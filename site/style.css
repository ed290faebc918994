@import "stet/look";

@palette { color: #14689e }

/* Money in motion is water, money at rest is silt, and money that a failure sent back is red. */
:root {
  --font-heading: "Iowan Old Style", Charter, Georgia, serif;
  --deep: #0b2b40;
  --foam: #b5d2e3;
  --surf: #63bdf0;
  --ground: #edf2f5;
  --water: #2479b5;
  --silt: #e8b553;
  --breach: #cf3b2c;
}

@media screen and (prefers-color-scheme: dark) {
  :root { --ground: #0d1318; --silt: #d9a648; }
}

h1, h2, h3, p { margin: 0; }

.panel {
  --background: var(--card);
  display: grid;
  grid-template-columns: minmax(0, 1fr);
  align-content: start;
  gap: 0.9rem;
  padding: 1.1rem 1.25rem;
  border: 1px solid var(--border);
  border-radius: 0.75rem;
  font-variant-numeric: tabular-nums;
  overflow-wrap: break-word;
  background: var(--card);
}

.panel > header { display: flex; flex-wrap: wrap; align-items: center; gap: 0.4rem; }
.panel h2 { flex: auto; min-width: 0; font-size: 1.25rem; }

button.name { display: inline; text-align: start; white-space: normal; overflow-wrap: anywhere; text-decoration: none; }
button.name:hover { text-decoration: underline; }

button.terms {
  grid-column: 1 / -1;
  justify-self: start;
  font-size: 0.82rem;
  text-align: start;
  text-decoration: underline dotted;
  white-space: normal;
  color: var(--muted-foreground);
}

.legend {
  display: flex;
  flex-wrap: wrap;
  gap: 0.25rem 1.25rem;
  margin: 0;
  padding: 0;
  font-size: 0.8rem;
  color: var(--muted-foreground);
}

.legend li { display: flex; align-items: center; gap: 0.4rem; margin: 0; overflow-wrap: anywhere; }
.swatch { flex: none; width: 0.8rem; height: 0.8rem; border-radius: 2px; }
.swatch.passed { background: var(--water); }
.swatch.kept { background: var(--silt); }
.swatch.returned { background: var(--breach); }

form footer .remove { margin-inline-end: auto; color: var(--destructive); }

/* These can hold a company's name, which may be one long word. */
.handover, .toasts { overflow-wrap: anywhere; }
