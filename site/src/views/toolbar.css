.toolbar { gap: 0.25rem; }

@media (max-width: 30rem) {
  .toolbar { flex: 1; justify-content: space-between; gap: 0; }
  .toolbar :global(button.ghost) { padding-inline: 0.35rem; }
}
