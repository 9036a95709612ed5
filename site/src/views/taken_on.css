.taken-on {
  padding: 0.5rem 0.75rem;
  border-radius: 1rem;
  background: var(--hers-soft);
  font-size: 0.9rem;
  overflow-wrap: anywhere;
}
