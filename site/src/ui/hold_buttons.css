button[aria-pressed="true"] { box-shadow: inset 0 0 0 2px var(--moonlight); }
