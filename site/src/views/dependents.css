.dependents { display: grid; gap: 0.6rem; padding: 0.75rem; border-radius: 0.5rem; background: var(--muted); }
.exposed { background: var(--destructive-soft); }
.exposed h3 { color: var(--destructive); }
h3, h4 { font: inherit; font-weight: 600; letter-spacing: normal; }
h4 { margin: 0; padding-top: 0.5rem; border-top: 1px solid var(--border); color: var(--muted-foreground); }
ul { display: grid; gap: 0.35rem; margin: 0; padding: 0; }
li { display: grid; grid-template-columns: minmax(0, 1fr) auto; gap: 0 0.5rem; margin: 0; }
li small { grid-column: 1 / -1; }
