.flood { display: flex; flex: 1 0 100%; flex-wrap: wrap; align-items: end; gap: 0.5rem 2rem; }
label { gap: 0.2rem; color: var(--foam); }

label input {
  width: 17rem;
  height: 2.9rem;
  border-color: #ffffff55;
  font-size: 1.6rem;
  font-weight: 600;
  font-variant-numeric: tabular-nums;
  color: white;
  background: #ffffff14;
}

.gauge { flex: 1 1 16rem; }
.gauge input { width: 100%; max-width: none; accent-color: var(--surf); }
.ticks { display: flex; justify-content: space-between; font-size: 0.78rem; color: var(--foam); }

/* The labels have no width, so that each is centered on its own place along the slider. */
.ticks span { display: flex; justify-content: center; width: 0; white-space: nowrap; }
.ticks span:first-child { justify-content: start; }
.ticks span:last-child { justify-content: end; }

p { flex-basis: 100%; color: #ffc9bd; overflow-wrap: anywhere; }
