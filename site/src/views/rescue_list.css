div { display: grid; grid-template-columns: repeat(auto-fit, minmax(min(100%, 15rem), 1fr)); gap: 0.5rem; }
button { flex-direction: column; gap: 0; height: auto; padding: 0.6rem; white-space: normal; overflow-wrap: anywhere; }

@media print {
  .rescues { display: none; }
}
