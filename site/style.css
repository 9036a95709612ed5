@import "stet/look";

@palette { color: #17774a; gray: warm }

/* What several views share is here. The rest is beside each view, in a sheet of the same name. */
:root {
  --radius: 0.8rem;
  --font-size: 1rem;
  --font-sans: ui-rounded, "SF Pro Rounded", Nunito, "Segoe UI", Roboto, "Liberation Sans", sans-serif;
  --font-heading: var(--font-sans);

  --paper: light-dark(#fdf6e4, #151412);
  --panel: light-dark(#fff, #201e1b);
  --edge: light-dark(#eadfc2, #3d3931);
  --outline: #2b2a4a;
  --bus: #ffc531;
  --bus-soft: light-dark(#fff3cd, #3a3116);
  --hers: light-dark(#c62f35, #ff9a94);
  --hers-soft: light-dark(#ffe9e5, #472a31);
  --theirs: light-dark(#6636c4, #c7adff);
  --theirs-soft: light-dark(#f0e8ff, #352c55);
  --booked: light-dark(#a3205f, #ffa3c9);
  --booked-soft: light-dark(#ffe8f2, #47283a);

  --sky: light-dark(#b5e4fb, #27365f);
  --cloud: light-dark(#fff, #41527f);
  --far-hill: light-dark(#b3e39a, #2a5548);
  --near-hill: light-dark(#86d07c, #204639);
  --tree: light-dark(#3f9f63, #16352b);
  --footpath: light-dark(#c4a96d, #86795a);
}

html, body { background: var(--paper); }
h1, h2, h3, p, dl { margin: 0; }
h1, h2, h3 { font-weight: 800; }
button { font-weight: 700; touch-action: manipulation; }

.panel {
  display: grid;
  grid-template-columns: minmax(0, 1fr);
  align-content: start;
  gap: 1rem;
  padding: clamp(0.9rem, 2.5vw, 1.5rem);
  border: 2px solid var(--edge);
  border-radius: 1.4rem;
  background: var(--panel);
}

.panel > h2, .panel > header > h2 { font-size: 1.3rem; }

.side-by-side {
  display: grid;
  grid-template-columns: repeat(auto-fit, minmax(min(100%, 24rem), 1fr));
  align-items: start;
  gap: 1rem;
}

/* These are pressed with a thumb, on the move. */
button.big {
  width: 100%;
  min-height: 3.6rem;
  border-radius: 1.1rem;
  font-size: 1.2rem;
  white-space: normal;
}

/* Rows that each have some words and then a control. */
.settings { margin: 0; padding: 0; list-style: none; }

.settings > li {
  display: flex;
  align-items: center;
  gap: 0.75rem;
  margin: 0;
  padding-block: 0.7rem;
  border-top: 1px solid var(--edge);
}

.settings > li:last-child { padding-bottom: 0; }

.settings > li > div:first-child {
  display: grid;
  flex: 1;
  gap: 0.15rem;
  line-height: 1.25;
  overflow-wrap: anywhere;
}

.settings > li > div:first-child small:not(.warning) { color: var(--muted-foreground); }

.choices { display: flex; gap: 0.3rem; }
.choices button { flex: 1; min-height: 2.75rem; padding-inline: 0.3rem; }
.choices [aria-pressed="true"] { background: var(--primary); color: var(--primary-foreground); }

.kind-drop_off, .kind-bus_home { --kind: var(--bus); }
.kind-toilets { --kind: #7fd0f7; }
.kind-trail { --kind: #7fdc8e; }
.kind-sight { --kind: #c7adff; }
.kind-lunch { --kind: #ffab73; }
.kind-play { --kind: #ffa3c9; }

.part-walk { --part: #c7adff; }
.part-wait { --part: #ffa3c9; }
.part-queues { --part: #ffab73; }
.part-stay { --part: #8fe09c; }
.part-head_count { --part: #7fd0f7; }

/* views/steady.stet sets these, to keep a control under her finger. */
@media screen {
  body { min-height: calc(100vh + var(--reach, 0px)); padding-top: var(--room-above, 0px); }
  [data-held] { position: relative; z-index: 3; left: var(--nudge); }
}

@media (prefers-reduced-motion: reduce) {
  * { animation: none !important; transition: none !important; }
}

@media print {
  :root { --paper: #fff; color-scheme: light; font-size: 12px; }
}
