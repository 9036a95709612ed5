.choices { flex: none; width: 8.8rem; }
textarea { min-height: 2.75rem; }
