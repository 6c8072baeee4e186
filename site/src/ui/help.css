.panel { gap: 0; padding-bottom: 0.5rem; }
h2 { margin-bottom: 0.4rem; }
details { margin: 0; padding: 0; border: 0; }
summary { padding: 0.35rem 0; font-weight: 400; }
p { margin: 0 0 0.5rem; color: var(--muted-foreground); }

@media print {
  .panel { display: none; }
}
