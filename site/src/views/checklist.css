.choices { flex: none; width: 8.8rem; }
textarea { min-height: 2.75rem; }

/* This leaves room under the checks for the button that leads on, and for the tabs. */
@media (max-width: 48rem) {
  .settings { scroll-margin-bottom: 13rem; }
}
