.wishes { display: grid; grid-template-columns: 5.2rem repeat(6, minmax(0, 1fr)); align-items: center; gap: 3px; }
.wishes strong { font-size: 0.8rem; }
.wishes button { min-width: 0; padding-inline: 0; }
.wishes .darkness { justify-content: start; padding-inline: 0.2rem; }

.wish { display: grid; place-content: center; height: 1.8rem; border-radius: 5px; }
.needed { background: var(--partner); color: var(--on-partner); }
.needed :global(svg) { fill: currentColor; }
.usable { background: color-mix(in srgb, var(--partner) 20%, transparent); color: var(--partner); }
.unusable { background: #04060d; color: var(--muted-foreground); }

.key { display: flex; flex-wrap: wrap; gap: 0.3rem 1rem; margin: 0; padding: 0; font-size: 0.8rem; }
.key li { display: flex; align-items: center; gap: 0.4rem; margin: 0; }
.key .wish { width: 1.4rem; height: 1.4rem; }
