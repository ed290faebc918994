.failures { margin: 0; padding: 0; outline: none; }
.failures:empty { display: none; }
li { display: flex; align-items: center; gap: 1rem; margin: 0; padding: 0.45rem 0; border-top: 1px solid var(--border); }
p { flex: 1; min-width: 0; }
p :global(.name) { font-weight: 600; color: var(--destructive); }
