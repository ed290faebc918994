.prompt {
  display: flex;
  flex-wrap: wrap;
  align-items: center;
  gap: 0.5rem 1rem;
  min-height: 3.1rem;
  padding: 0.45rem 0.5rem 0.45rem 0.9rem;
  border-radius: 0.5rem;
  outline: none;
  background: var(--selected);
}

.alarming { background: var(--destructive-soft); }
p { flex: 1 1 14rem; min-width: 0; }
