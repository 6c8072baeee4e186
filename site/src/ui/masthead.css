header { --moon-size: 2.6rem; display: flex; flex-wrap: wrap; align-items: center; gap: 0.7rem 0.9rem; }
hgroup { flex: 1 1 16rem; }
h1 { font-size: clamp(1.35rem, 3vw, 1.8rem); line-height: 1.15; }
p { margin-top: 0.1rem; color: var(--muted-foreground); }
.row { --gap: 0.25rem; }

@media print {
  p, .row :global(button.icon) { display: none; }
}
