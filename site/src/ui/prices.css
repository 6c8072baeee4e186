.panel { gap: 0.55rem; }
.rate { color: var(--muted-foreground); }
.rate strong { color: var(--moonlight); font: 500 2.1rem/1 var(--serif); font-variant-numeric: lining-nums tabular-nums; }
.price { display: grid; grid-template-columns: auto 3.2rem minmax(0, 1fr) 1.5rem; align-items: center; gap: 0.5rem; }
.price input { width: 100%; }
