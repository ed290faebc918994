div { display: flex; flex: 1 0 100%; flex-flow: row wrap; align-items: center; gap: 0.5rem 1rem; }
div p { flex: 1 1 16rem; }
