.toolbar { position: absolute; top: 1rem; right: 1rem; display: flex; gap: 0.4rem }

.toolbar button {
  width: 2.6rem;
  height: 2.6rem;
  border: 2px solid #5d4566;
  border-radius: 50%;
  background: var(--ink);
  color: var(--paper);
}

.toolbar svg { width: 1.25rem; height: 1.25rem }
.toolbar button:hover { background: #5d4566 }

/* On an upright screen, it runs down beside the giant, or else lies below the gauges. */
@media (orientation: portrait) {
  .toolbar { top: 0.5rem; right: 0.5rem; flex-direction: column }
  .gauges ~ .toolbar { top: 5.4rem; flex-direction: row }
}
