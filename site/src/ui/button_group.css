.group > :global(button) { margin: 0.3rem 0.25rem 0 0; vertical-align: top; }
.title { display: block; font-weight: 500; }
.group > :global(.tagged) { margin-right: 0; padding-inline: 0.25rem; }
