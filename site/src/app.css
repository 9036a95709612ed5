.page {
  display: grid;
  grid-template-columns: minmax(0, 1fr);
  gap: clamp(0.6rem, 2vw, 1.2rem);
  max-width: 76rem;
  margin-inline: auto;
  padding: clamp(0.6rem, 2vw, 1.5rem);
}

h1 { font-size: clamp(1.25rem, 3vw, 1.9rem); outline: none; }
hgroup p { margin: 0; overflow-wrap: anywhere; }

header {
  display: flex;
  align-items: center;
  justify-content: space-between;
  gap: 1rem;
}

.screen { margin: 0; padding: 0; }

.screens {
  flex: none;
  gap: 0.2rem;
  margin: 0;
  padding: 0.3rem;
  border: 2px solid var(--edge);
  border-radius: 2rem;
  background: var(--panel);
  box-shadow: none;
}

.screens :global([role="tab"]) {
  position: relative;
  display: flex;
  align-items: center;
  justify-content: center;
  gap: 0.4rem;
  min-height: 2.6rem;
  margin: 0;
  padding: 0 1rem;
  border: 0;
  border-radius: 2rem;
  box-shadow: none;
  font-weight: 700;
}

.screens :global([aria-selected="true"]) { background: var(--bus); color: var(--outline); }

/* This reminds her, on any screen, that the stopwatch is running. */
.ticking {
  position: absolute;
  top: 0.2rem;
  right: 0.4rem;
  width: 0.6rem;
  height: 0.6rem;
  border-radius: 50%;
  background: #e0353b;
  animation: blink 1s infinite alternate;
}

@keyframes blink { to { opacity: 0.3; } }

/* On a phone, the tabs go along the bottom, where a thumb can reach them. */
@media screen and (max-width: 48rem) {
  .page { padding-bottom: 5rem; }
  .page :global(.toasts) { --toasts-inset: auto 0.6rem 4.5rem auto; }

  hgroup {
    display: flex;
    flex-wrap: wrap;
    align-items: baseline;
    gap: 0 0.5rem;
  }

  h1 { font-size: 1.15rem; }
  hgroup p { font-size: 0.8rem; }

  .screens {
    position: fixed;
    z-index: 5;
    inset: auto 0 0;
    border-width: 2px 0 0;
    border-radius: 0;
  }

  .screens :global([role="tab"]) {
    flex: 1;
    flex-direction: column;
    gap: 0.1rem;
    padding: 0;
    border-radius: 0.8rem;
    font-size: 0.75rem;
  }

  .screens :global(svg) { width: 1.15rem; height: 1.15rem; }
}

@media print {
  .page { padding: 0; }
  .screens { display: none; }
}
