.forecast {
  display: flex;
  align-items: center;
  gap: clamp(0.6rem, 1.5vw, 1rem);
  padding: clamp(0.5rem, 1.5vw, 1rem);
  border: 2px solid var(--tone);
  border-radius: 1.2rem;
  font-size: clamp(0.8rem, 1.5vw, 1rem);
  line-height: 1.3;
}

.verdict-comfortable { --tone: var(--success); background: var(--success-soft); }
.verdict-tight { --tone: var(--warning); background: var(--warning-soft); }

.verdict-broken_booking, .verdict-missed {
  --tone: var(--destructive);
  background: var(--destructive-soft);
}

[role="status"] { color: var(--tone); font-size: 1.3em; font-weight: 800; }
ul { margin: 0; padding: 0; list-style: none; }
li { margin: 0; color: var(--tone); font-weight: 700; overflow-wrap: anywhere; }

.bus {
  display: grid;
  flex: none;
  place-items: center;
  width: 3.2em;
  height: 3.2em;
  border: 2px solid var(--outline);
  border-radius: 0.9em;
  background: var(--bus);
  color: var(--outline);
}

.bus :global(svg) { width: 66%; height: 66%; }
