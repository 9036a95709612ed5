.walk {
  display: grid;
  grid-template-columns: minmax(0, 1fr);
  align-items: start;
  gap: 0.5rem;
}

/* On a phone, the forecast stays in sight while she scrolls down to the checks. */
.overview { display: contents; }
.overview :global(.forecast) { position: sticky; z-index: 2; top: 0.3rem; }

/* A long list of broken times would cover the checks. */
.overview :global(.forecast:has(li:nth-child(4))) { position: static; }

/* On a short phone, the path gives up its place to the stopwatch. */
@media (max-width: 55.99rem) and (max-height: 46rem) {
  .overview :global(.trail), .stack { order: 1; }
}

@media (min-width: 56rem) {
  .walk { grid-template: auto 1fr / minmax(0, 7fr) minmax(0, 5fr); gap: 1rem 1.5rem; }
  .walk > :global(.stop-card) { grid-area: 1 / 2 / span 2; }
  .overview { display: grid; grid-template-columns: minmax(0, 1fr); gap: 1rem; }
  .overview :global(.forecast) { position: static; }
}
