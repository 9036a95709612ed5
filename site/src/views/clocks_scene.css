.scene {
  position: relative;
  display: grid;
  grid-template-columns: 1fr 1fr;
  gap: 3%;
  overflow: hidden;
  padding: 2% 4% 2.5%;
  border-radius: 1.4rem;
  background: var(--sky);
}

.meadow {
  position: absolute;
  inset: 0;
  width: 100%;
  height: 100%;
}

.cloud { fill: var(--cloud); }
.far-hill { fill: var(--far-hill); }
.near-hill { fill: var(--near-hill); }
.tree { fill: var(--tree); }

figure {
  position: relative;
  display: grid;
  grid-template-rows: auto 1fr;
  justify-items: center;
  gap: 0.3rem;
  min-width: 0;
  margin: 0;
}

figure :global(.clock) { max-width: clamp(7.5rem, 28vw, 17rem); }
.her-clock { --hand: #e0353b; --stride: 0.5s; color: var(--hers); }
.their-clock { --hand: #8450ea; --stride: 0.28s; color: var(--theirs); }

.walking :global(.clock) { animation: waddle var(--stride) ease-in-out infinite alternate; }
@keyframes waddle { from { rotate: -1.5deg; } to { rotate: 1.5deg; } }

figcaption {
  display: grid;
  width: min(100%, 13rem);
  padding: 0.35rem 0.5rem;
  border-radius: 1rem;
  background: var(--panel);
  line-height: 1.15;
  text-align: center;
}

b { font-size: clamp(0.8rem, 1.5vw, 1rem); }

time {
  font-size: clamp(1.35rem, 3vw, 2.1rem);
  font-weight: 800;
  font-variant-numeric: tabular-nums;
}

small { color: var(--muted-foreground); }
