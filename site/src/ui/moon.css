.moon { flex: none; width: var(--moon-size, 1rem); height: var(--moon-size, 1rem); }
.mirrored { scale: -1 1; }
circle { fill: #10162a; stroke: #4b5780; stroke-width: 4; }
path { fill: var(--moonlight); }
