h3 { margin-bottom: 0; font-size: 1rem; break-after: avoid; }
.amendments { --row-background: var(--card); }
.moves { display: flex; flex: 1 1 20rem; flex-wrap: wrap; gap: 0.4rem 1.4rem; margin: 0; padding: 0; list-style: none; }
.moves li { display: flex; align-items: center; gap: 0.45rem; margin: 0; }

@media print {
  .download { display: none; }
}
