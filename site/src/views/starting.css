.welcome {
  display: flex;
  flex-wrap: wrap;
  align-items: center;
  gap: 0.6rem 1rem;
  padding: 0.8rem 1rem;
  border: 2px dashed var(--footpath);
  border-radius: 1.2rem;
}

.welcome p { flex: 1 1 16rem; font-size: 0.95rem; line-height: 1.35; }
.welcome button { min-height: 2.75rem; border: 2px solid var(--edge); background: var(--panel); }
.example { flex-wrap: nowrap; padding-block: 0.3rem; padding-right: 0.3rem; }
