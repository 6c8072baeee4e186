.calendar { --swap-row: 0rem; container-type: inline-size; }
/* Swap can add a row to the panel for the selected nights. */
.calendar.published { --swap-row: 5rem; }
.totals { display: inline-block; margin: 0.1rem 0.6rem 0 0; color: var(--muted-foreground); }
/* This shares a line with the totals, so the calendar doesn't jump when a replay hides it. */
.passed-on, .open-nights { display: inline-block; color: var(--foreground); font-weight: 700; }

.legend { display: flex; flex-wrap: wrap; gap: 0.35rem; margin: 0; padding: 0; list-style: none; }

.legend li {
  display: flex;
  align-items: center;
  gap: 0.4rem;
  margin: 0;
  padding: 0.25rem 0.65rem 0.25rem 0.35rem;
  border: 1px solid var(--border);
  border-radius: 1rem;
  background: var(--sky);
  color: #dfe3ee;
  font-size: 0.78rem;
}

.months { display: grid; gap: 0.45rem; user-select: none; }
.month { display: grid; grid-template-columns: 4.2rem minmax(0, 1fr); align-items: center; }
h3 { font: 500 1.1rem/1.2 var(--serif); }
h3 small { display: block; color: var(--muted-foreground); font: 0.66rem/1.4 var(--font-sans); }
.weekdays { display: none; }
.nights { display: grid; grid-template-columns: repeat(31, minmax(0, 1fr)); }

.night {
  --moon-size: 1.1rem;
  position: relative;
  display: grid;
  grid-template-columns: minmax(0, 1fr);
  justify-items: center;
  gap: 0.22rem;
  padding: 0.22rem 0;
  border-radius: 0;
  background: var(--sky);
  /* This keeps a selected night clear of the panel that describes it. */
  scroll-margin-bottom: calc(14rem + var(--swap-row));
}

.night:first-child { border-radius: 7px 0 0 7px; }
.night:last-child { border-radius: 0 7px 7px 0; }
.night:hover { background: color-mix(in srgb, var(--moonlight) 18%, var(--sky)); }
.night.next { z-index: 1; border-radius: 5px; box-shadow: 0 0 0 2px var(--moonlight), 0 0 1rem var(--moonlight); }
.night:focus-visible { z-index: 2; }

.night[aria-pressed="true"] {
  background: color-mix(in srgb, var(--moonlight) 26%, var(--sky));
  box-shadow: 0 -2px var(--moonlight), 0 2px var(--moonlight);
}

.day { color: #c0c8de; font-size: 0.66rem; line-height: 1.1; }

/* A lit date flags a night whose owner differs from the latest version's. */
.changed .day { padding-inline: 0.22rem; border-radius: 1rem; background: #fff; color: var(--on-partner); font-weight: 700; }

/* The corners flag a night that was given by hand, and a date that a partner has ruled out. */
.held::before, .marked::after { content: ""; position: absolute; top: 0; width: 8px; height: 8px; }
.held::before { left: 0; background: var(--moonlight); clip-path: polygon(0 0, 100% 0, 0 100%); }
.marked::after { right: 0; background: #ff6b6b; clip-path: polygon(0 0, 100% 0, 100% 100%); }

/* Neighboring nights with one owner join up into a single bar. */
.night :global(.tag) {
  justify-self: stretch;
  min-width: 0;
  overflow: hidden;
  border-radius: 0;
  font-size: clamp(0.46rem, 0.95cqi, 0.66rem);
  white-space: nowrap;
  transition: background-color 0.25s, opacity 0.25s;
}

.starts-run :global(.tag) { margin-left: 1px; border-top-left-radius: 6px; border-bottom-left-radius: 6px; }
.ends-run :global(.tag) { margin-right: 1px; border-top-right-radius: 6px; border-bottom-right-radius: 6px; }

/* selection.stet has this width too, for the arrow keys. */
@media (width < 54rem) {
  .months { grid-template-columns: repeat(auto-fill, minmax(13rem, 1fr)); gap: 1rem; }
  .month { display: block; break-inside: avoid; }
  h3 { display: flex; align-items: baseline; justify-content: space-between; }
  .weekdays, .nights { display: grid; grid-template-columns: repeat(7, minmax(0, 1fr)); row-gap: 3px; }
  .weekdays { margin: 0.25rem 0; color: var(--muted-foreground); font-size: 0.66rem; text-align: center; }
  .night { scroll-margin-bottom: calc(26rem + var(--swap-row)); }
  .night:first-child { grid-column-start: var(--first-weekday); }
  .night :global(.tag) { font-size: 0.62rem; }
}
