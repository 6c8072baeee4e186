/* It stays in sight while the calendar is scrolled. */
.night-panel {
  position: sticky;
  bottom: 0.5rem;
  z-index: 3;
  gap: 0.7rem;
  border-color: color-mix(in srgb, var(--moonlight) 45%, transparent);
  background: var(--popover);
  box-shadow: 0 0 2rem #000a;
}

.summary { --moon-size: 2.8rem; display: grid; grid-template-columns: auto minmax(0, 1fr) auto; gap: 0.9rem; }
.summary > button { align-self: start; }
h2 { display: inline-block; margin-right: 0.7rem; }
.facts { display: inline-block; }
.controls { display: flex; flex-wrap: wrap; align-items: start; gap: 0.6rem 1.6rem; }

@media (width < 40rem) {
  .night-panel { padding: 0.7rem; font-size: 0.8rem; }
  .summary { --moon-size: 1.8rem; gap: 0.5rem; }
}

@media print {
  .night-panel { display: none; }
}
