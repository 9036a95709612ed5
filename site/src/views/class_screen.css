/* The forecast stays in sight, so that she can see what each change does, unless it's too tall. */
.pinned { position: sticky; z-index: 2; top: 0.3rem; }
.pinned:has(:global(li:nth-child(4))) { position: static; }
input[type="time"] { width: 8.8rem; height: 2.75rem; font-weight: 700; }
input[type="range"] { width: 100%; }
.stretch b { color: var(--theirs); }
