.offers { outline: none; }

div {
  display: grid;
  grid-template-columns: repeat(auto-fit, minmax(min(100%, 12.2rem), 1fr));
  gap: 0.5rem;
}

button {
  flex-direction: column;
  gap: 0;
  height: auto;
  padding: 0.6rem 0.4rem;
  background: var(--bus-soft);
  font-size: 0.95rem;
  white-space: normal;
  overflow-wrap: anywhere;
}

.hint { font-weight: 400; }

@media print {
  .offers { display: none; }
}
