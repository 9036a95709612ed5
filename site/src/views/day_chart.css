.day-chart {
  display: grid;
  grid-template-columns: fit-content(32%) minmax(0, 1fr);
  align-items: center;
  column-gap: 0.7rem;
  font-size: 0.85rem;
}

.day-chart > span {
  overflow: hidden;
  font-weight: 700;
  text-overflow: ellipsis;
  white-space: nowrap;
}

svg { width: 100%; height: 2rem; background: var(--muted); }
rect { fill: var(--part); }
.bus-gone { fill: var(--destructive); opacity: 0.2; }
line { stroke: var(--destructive); stroke-width: 4; vector-effect: non-scaling-stroke; }

p {
  display: flex;
  flex-wrap: wrap;
  grid-column: 2;
  justify-content: space-between;
  padding-top: 0.3rem;
  font-size: 0.8rem;
}

b { padding-left: 0.3rem; border-left: 3px solid; color: var(--destructive); }
