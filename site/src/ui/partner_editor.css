.editor { width: 34rem; }
form { gap: 0.8rem; }
.identity { display: grid; grid-template-columns: minmax(0, 1fr) 4.2rem 4.6rem; gap: 0.6rem; }
.needs { display: grid; gap: 0.55rem; margin-top: 0.6rem; }
.needs h3 { margin-bottom: -0.4rem; }
.remove { margin-right: auto; }

@media (width < 30rem) {
  .identity { grid-template-columns: repeat(2, minmax(0, 1fr)); }
  .identity > :first-child { grid-column: span 2; }
}

.colors { display: flex; gap: 0.5rem; }
.colors input { width: 1.4rem; height: 1.4rem; border: 0; background: var(--partner); appearance: none; }
.colors input:checked { box-shadow: 0 0 0 2px var(--popover), 0 0 0 4px var(--partner); }
