.leg { display: grid; gap: 0.5rem; outline: none; }

.directions {
  align-content: center;
  min-height: 4.6rem;
  line-height: 1.35;
  overflow-wrap: anywhere;
}

.leave { font-size: 0.9rem; text-align: center; }

.extras {
  display: flex;
  flex-wrap: wrap;
  justify-content: center;
  gap: 0.4rem;
}

.extras :global(button) { min-height: 2.75rem; padding-inline: 0.6rem; font-size: 0.9rem; }

.arrive { border: 2px solid var(--outline); background: var(--bus); color: var(--outline); }

.comparison {
  display: grid;
  grid-template-columns: 1fr 1fr;
  gap: 0.5rem;
  min-height: 4.6rem;
}

.comparison div { align-content: center; border-radius: 1rem; text-align: center; }
.comparison dt { color: inherit; font-size: 0.85rem; font-weight: 700; }

.comparison dd {
  margin: 0;
  font-size: 1.9rem;
  font-weight: 800;
  font-variant-numeric: tabular-nums;
  line-height: 1.15;
}

.hers { background: var(--hers-soft); color: var(--hers); }
.theirs { background: var(--theirs-soft); color: var(--theirs); }

.alert { display: grid; justify-items: start; gap: 0.5rem; }
.alert button { height: auto; min-height: 2.75rem; white-space: normal; }
