.walk, .overview { display: grid; grid-template-columns: minmax(0, 1fr); align-items: start; gap: 0.5rem; }

@media (min-width: 56rem) {
  .walk { grid-template-columns: minmax(0, 7fr) minmax(0, 5fr); gap: 1.5rem; }
  .overview { position: sticky; top: 1rem; gap: 1rem; }
}
