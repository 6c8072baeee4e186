.charts { display: grid; grid-template-columns: repeat(auto-fit, minmax(min(22rem, 100%), 1fr)); gap: 1rem 2rem; }
figure { margin: 0; }
figcaption { display: flex; flex-wrap: wrap; align-items: center; gap: 0.3rem 0.6rem; margin: 0 0 0.5rem; color: inherit; }
figcaption strong { margin-right: auto; }

svg { width: 100%; }
line { stroke: var(--border); }
line.current { stroke: var(--moonlight); stroke-dasharray: 3 3; }
text { fill: var(--muted-foreground); font-size: 11px; }
polyline { fill: none; stroke: var(--partner); stroke-width: 2; stroke-linejoin: round; }
circle { fill: var(--partner); stroke: var(--card); stroke-width: 1.5; }
