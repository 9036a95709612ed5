.cost-sum {
  --sign-width: clamp(0.7rem, 1.4vw, 1rem);
  display: grid;
  grid-auto-columns: 1fr;
  grid-auto-flow: column;
  gap: var(--sign-width);
  min-height: 3.6rem;
  margin: 0;
}

div {
  position: relative;
  display: flex;
  flex-direction: column-reverse;
  justify-content: flex-end;
  padding: 0.4rem 0.1rem;
  border-radius: 0.7rem;
  background: var(--part);
  color: var(--outline);
  text-align: center;
  print-color-adjust: exact;
}

div + div::before {
  content: "+";
  position: absolute;
  top: 0.55rem;
  right: 100%;
  width: var(--sign-width);
  color: var(--foreground);
}

.total { box-shadow: inset 0 0 0 2px var(--edge); color: var(--foreground); }
div.total::before { content: "="; }
dt { color: inherit; font-size: 0.72rem; line-height: 1; }

dd {
  margin: 0;
  font-size: 1.3rem;
  font-weight: 800;
  line-height: 1.3;
}

/* On a small phone, six parts need smaller type. */
@media (max-width: 26rem) {
  .cost-sum:has(.part-wait) dt { font-size: 0.62rem; }
  .cost-sum:has(.part-wait) dd { font-size: 1.1rem; line-height: 1.55; }
}
