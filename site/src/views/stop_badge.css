.stop-badge {
  display: inline-grid;
  flex: none;
  place-items: center;
  width: var(--badge-size, 2.2rem);
  height: var(--badge-size, 2.2rem);
  border: 2px solid var(--outline);
  border-radius: 50%;
  background: var(--kind);
  color: var(--outline);
}

.stop-badge :global(svg) { width: 58%; height: 58%; }
