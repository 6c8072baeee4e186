.panel { gap: 0.5rem; outline: none; }
ul { margin: 0 -0.6rem -0.4rem; padding: 0; }
li { position: relative; display: block; margin: 0; }

.partner {
  display: grid;
  grid-template-columns: auto minmax(0, 1fr);
  align-items: center;
  gap: 0.2rem 0.65rem;
  width: 100%;
  padding: 0.55rem 0.6rem;
  border-radius: 8px;
  text-align: start;
}

.partner:hover { background: var(--secondary); }
strong { font-weight: 600; overflow-wrap: anywhere; }
strong :global(svg) { display: inline; width: 0.75rem; margin-left: 0.4rem; color: var(--muted-foreground); }

.thumbnail { display: grid; grid-template-columns: repeat(6, 1fr); gap: 1px; }
.thumbnail i { aspect-ratio: 1; border-radius: 1px; background: var(--partner); }
.thumbnail .usable { opacity: 0.25; }
.thumbnail .unusable { background: #04060d; }
