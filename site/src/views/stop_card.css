header {
  --badge-size: 3rem;
  display: flex;
  align-items: center;
  gap: 0.75rem;
}

header div { flex: 1; min-width: 0; }
header p { font-size: 0.85rem; }

h2 {
  font-size: 1.5rem;
  line-height: 1.1;
  outline: none;
  overflow-wrap: anywhere;
}

.drop {
  justify-self: center;
  margin-block: -0.4rem;
  color: var(--muted-foreground);
  font-size: 0.9rem;
}
