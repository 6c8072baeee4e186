.unusable[aria-pressed="true"] { box-shadow: inset 0 0 0 2px var(--destructive); }
.unusable[aria-pressed="true"] :global(.tag) { opacity: 0.6; text-decoration: line-through; }
.unusable[aria-pressed="mixed"] { box-shadow: inset 0 -2px var(--destructive); }
