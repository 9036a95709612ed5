.page {
  display: grid;
  grid-template-columns: minmax(0, 1fr);
  gap: clamp(0.6rem, 2vw, 1.2rem);
  max-width: 76rem;
  margin-inline: auto;
  padding: clamp(0.6rem, 2vw, 1.5rem);
}

h1 { font-size: clamp(1.25rem, 3vw, 1.9rem); }
hgroup p { margin: 0; overflow-wrap: anywhere; }
