.panel { gap: 0.6rem; padding-top: 0.4rem; }
.report { --gap: 0.8rem; margin: 0; padding: 0; }
.report :global(:is(.statements, .runs)) { --row-background: var(--card); }

/* Five tabs only fit a phone if they're set closely. */
@media (width < 30rem) {
  .panel :global([role="tablist"]) { justify-content: space-between; gap: 0; }
  .panel :global([role="tab"]) { padding-inline: 0; font-size: 0.88rem; }
}

@media screen {
  .on-paper { display: none; }
}
