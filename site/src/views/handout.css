.reminder {
  display: flex;
  gap: 0.7rem;
  break-inside: avoid;
  overflow-wrap: anywhere;
}

.reminder h3 { font-size: 1rem; }
.reminder p { white-space: pre-line; }

@media print {
  .share { display: none; }
}
