.group > button { margin: 0.3rem 0.25rem 0 0; vertical-align: top; }
.title { display: block; font-weight: 500; }
.group > .tagged { margin-right: 0; padding-inline: 0.25rem; }
button[aria-pressed="true"] { box-shadow: inset 0 0 0 2px var(--moonlight); }

.unusable[aria-pressed="true"] { box-shadow: inset 0 0 0 2px var(--destructive); }
.unusable[aria-pressed="true"] :global(.tag) { opacity: 0.6; text-decoration: line-through; }
.unusable[aria-pressed="mixed"] { box-shadow: inset 0 -2px var(--destructive); }
