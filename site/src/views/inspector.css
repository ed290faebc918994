#inspector { flex-basis: 0; outline: none; }

h3 {
  display: flex;
  justify-content: space-between;
  padding: 0.55rem 0 0.3rem;
  border-top: 1px solid var(--border);
  font: inherit;
  font-weight: 600;
  letter-spacing: normal;
}

ul { display: grid; gap: 0.35rem; margin: 0 0 0.55rem; padding: 0 0 0 0.75rem; }
li { display: grid; grid-template-columns: minmax(0, 1fr) auto; gap: 0 0.5rem; margin: 0; }
li small { grid-column: 1 / -1; }
