.trail {
  --badge-size: clamp(2.3rem, 5vw, 3.2rem);
  display: flex;
  margin: 0;
  padding: 0.5rem 0 0.1rem;
  overflow-x: auto;
  list-style: none;
}

li {
  position: relative;
  flex: 1;
  min-width: 3.6rem;
  margin: 0;
}

/* Each stop draws the stretch of path that leads to it. */
.path {
  position: absolute;
  top: calc(var(--badge-size) / 2 - 10px);
  right: 50%;
  width: 100%;
  height: 20px;
  overflow: visible;
}

li:first-child .path { width: 45%; }

path {
  fill: none;
  stroke: var(--footpath);
  stroke-width: 4;
  stroke-dasharray: 1 8;
  stroke-linecap: round;
  vector-effect: non-scaling-stroke;
}

.walked path { stroke: var(--success-mark); stroke-dasharray: none; }
.walking path { stroke: var(--hers); }

button {
  position: relative;
  z-index: 1;
  display: grid;
  justify-content: center;
  justify-items: center;
  gap: 0.35rem;
  width: 100%;
  padding: 0;
  background: none;
}

button[aria-current] :global(.stop-badge) {
  box-shadow: 0 0 0 2px var(--paper), 0 0 0 5px var(--hers);
}

button[aria-current] .name { color: var(--hers); }

.name {
  padding-inline: 0.1rem;
  font-size: clamp(0.66rem, 1.4vw, 0.9rem);
  font-weight: 700;
  line-height: 1.1;
  text-align: center;
  white-space: normal;
  overflow-wrap: anywhere;
}

.tick {
  position: absolute;
  top: -0.3rem;
  left: calc(50% + var(--badge-size) * 0.18);
  display: grid;
  place-items: center;
  width: 1.25rem;
  height: 1.25rem;
  border-radius: 50%;
  background: #17774a;
  color: #fff;
}

.tick :global(svg) { width: 70%; height: 70%; stroke-width: 4; }
