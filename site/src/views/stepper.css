.stepper {
  display: grid;
  flex: none;
  grid-template-columns: 2.6rem 3.2rem 2.6rem;
  gap: 0.2rem;
}

button, input { height: 2.75rem; min-width: 0; padding: 0; }
input { font-size: 1.1rem; font-weight: 800; text-align: center; }
small { grid-column: 1 / -1; text-align: center; }
