.resting { display: grid; gap: 0.8rem; margin: 0; padding: 0; list-style: none; }
li { display: grid; grid-template-columns: minmax(0, 1fr) auto; gap: 0.25rem 0.75rem; margin: 0; }
.bar { display: flex; grid-column: 1 / -1; height: 0.5rem; border-radius: 2px; overflow: hidden; background: var(--secondary); }
.kept { background: var(--silt); }
.returned { background: var(--breach); }
.note { color: var(--destructive); }
.amount, .note + .note { text-align: end; }

.total {
  display: flex;
  justify-content: space-between;
  padding-top: 0.6rem;
  border-top: 3px double var(--input);
  font-weight: 600;
}
