.stops { display: grid; grid-template-columns: minmax(0, 1fr); gap: 0.5rem; }
.fixed { padding-inline: 2.6rem 0.5rem; }

.stop-row {
  display: flex;
  flex: 1;
  flex-wrap: wrap;
  align-items: center;
  gap: 0 0.4rem;
  min-width: 0;
  outline: none;
}

.stop-row button { flex: none; min-height: 2.5rem; }
.about { display: grid; flex: 1; min-width: 0; }

.about input {
  width: 100%;
  min-width: 0;
  min-height: 0;
  height: 1.8rem;
  padding: 0 0.3rem;
  border-width: 0 0 1px;
  border-style: dashed;
  border-color: var(--footpath);
  border-radius: 0;
  background: none;
  font-weight: 700;
  text-overflow: ellipsis;
}

.about small { padding-inline: 0.3rem; font-size: 0.8rem; }
.under { flex: 100%; }
.under :global(.booking) { min-height: 2rem; margin-left: 2.6rem; font-size: 0.8rem; }
.dropped :global(.booking) { filter: grayscale(1); }
.dropped input { color: var(--muted-foreground); text-decoration: line-through; }
.dropped :global(.stop-badge) { filter: grayscale(1); opacity: 0.5; }
