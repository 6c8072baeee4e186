.panel { gap: 0.6rem; padding-top: 0.4rem; }
.report { --gap: 0.8rem; margin: 0; padding: 0; }
.report :global(:is(.statements, .runs)) { --row-background: var(--card); }

@media screen {
  .on-paper { display: none; }
}
