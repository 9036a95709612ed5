.times { font-variant-numeric: tabular-nums; }
.times :global(table) { min-width: 0; table-layout: auto; }
.times :global(tr), .times :global(th) { --row-background: var(--panel); background: var(--panel); }
.times :global(td.time-of-day) { font-weight: 700; }

.stop {
  display: flex;
  align-items: center;
  gap: 0.6rem;
  padding-block: 0.25rem;
}

.stop div { display: grid; line-height: 1.2; white-space: normal; overflow-wrap: anywhere; }

.booked { color: var(--booked); font-weight: 700; }

.latest {
  display: inline-block;
  padding: 0.2rem 0.6rem;
  border-radius: 1rem;
  background: var(--bus);
  color: var(--outline);
  line-height: 1.2;
  text-align: center;
  print-color-adjust: exact;
}

.too-late { background: #c62f35; color: #fff; }

/* On a tablet the columns close up, so that the last one stays in sight. */
@media screen and (48rem < width <= 70rem) {
  .times :global(table) { font-size: 0.875rem; }
  .times :global(:is(th, td)) { padding-inline: 0.35rem; }
  .times :global(:is(th, th *)) { white-space: normal; }
}

/* On a phone each row is a card, with its durations on one line and its times under them. */
@media screen and (max-width: 40rem) {
  .times :global(tbody tr:has(.stop)) {
    display: grid;
    grid-template-columns: repeat(4, 1fr);
    gap: 0.3rem 0;
  }

  .times :global(tbody tr:has(.stop) > *) {
    display: flex;
    flex-direction: column;
    align-items: start;
    gap: 0;
    width: auto;
    padding: 0;
  }

  .times :global(tbody tr > ::before) {
    flex: none;
    width: auto;
    margin: 0;
    padding: 0;
    font-size: 0.75rem;
    font-weight: 400;
  }

  .times :global(tbody tr::before), .times :global(tbody tr::after) { display: none; }
  .times :global(tbody tr > :first-child) { grid-column: 1 / -1; }
  .times :global(.time-of-day) { order: 9; }
  .times :global(.time-of-day:last-child) { grid-column: span 2; }
  .latest { padding-block: 0.1rem; }

  /* With the waiting, the durations take two lines. */
  .times :global(tbody tr:has(.waiting)) { grid-template-columns: 1fr 1fr 8.2rem; }
  .times :global(.time-of-day:has(+ .waiting)) { grid-column: 1; }
  .times :global(.waiting ~ .time-of-day:last-child) { grid-column: auto; }
}

@media print {
  .booked { max-width: 9rem; }
}
