@import "stet/look";

@palette { color: #e9cf8d; gray: cool }

/* The page is always dark, like its subject, except on paper. */
@media screen {
  :root {
    --background: #0a0e1b;
    --card: #111729;
    --popover: #171e34;
    --muted: #171e34;
    --secondary: #1e2742;
    --accent: #283254;
    --border: #252e4b;
    --muted-foreground: #a3adc8;
  }

  body {
    background: radial-gradient(70rem 24rem at 70% 0, #1a2450, transparent) no-repeat var(--background);
  }
}

:root {
  --font-size: 14px;
  --serif: "Iowan Old Style", "Palatino Linotype", Palatino, Georgia, "Liberation Serif", serif;
  --moonlight: #f4e9c8;
  --on-partner: #0a0e1b;
  print-color-adjust: exact;
}

h1, h2 { font-family: var(--serif); font-weight: 500; letter-spacing: 0; }
h2 { font-size: 1.3rem; }
h1, h2, p { margin: 0; }

.panel {
  display: grid;
  grid-template-columns: minmax(0, 1fr);
  align-content: start;
  gap: 0.9rem;
  padding: 1rem 1.1rem;
  border: 1px solid var(--border);
  border-radius: 12px;
  background: var(--card);
}

.panel > header { display: flex; flex-wrap: wrap; align-items: center; justify-content: space-between; gap: 0.5rem 1rem; }

.sky-dark { --sky: #04060d; }
.sky-half_lit { --sky: #18213f; }
.sky-bright { --sky: #34446f; }

.color-amber { --partner: #f2b350; }
.color-sky { --partner: #6db8f7; }
.color-rose { --partner: #f58a9d; }
.color-mint { --partner: #62d2a8; }
.color-violet { --partner: #b69cf7; }
.color-lime { --partner: #c6dc68; }
.color-rust { --partner: #ee8250; }
.color-pearl { --partner: #dfe3ee; }

/* A tag says whose something is. */
.tag {
  display: inline-grid;
  flex: none;
  place-items: center;
  min-width: 2.2rem;
  height: 1.25rem;
  border-radius: 5px;
  background: var(--partner);
  color: var(--on-partner);
  font-size: 0.66rem;
  font-weight: 700;
}

.tag.maintenance { background: repeating-linear-gradient(135deg, #59627c 0 3px, #434b63 3px 6px); color: white; }
.tag.nobody { background: none; color: #a3adc8; }
