.booking {
  height: auto;
  min-height: 2.75rem;
  padding: 0.3rem 0.5rem;
  font-size: 0.9rem;
  line-height: 1.2;
  text-align: start;
  white-space: normal;
}

.booking span { display: grid; }
.booking.booked { background: var(--booked-soft); color: var(--booked); }

h2 { overflow-wrap: anywhere; }
input { width: 8.8rem; height: 2.75rem; font-weight: 700; }

/* The field and its button go under their words. */
.settings > li { flex-wrap: wrap; gap: 0.4rem; }
.settings > li > div:first-child { flex-basis: 100%; }
