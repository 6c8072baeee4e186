.replay { display: flex; flex-wrap: wrap; align-items: center; gap: 0.4rem 0.8rem; }
.replay > button:first-child { min-width: 9.2rem; }
input { flex: 0 1 10rem; width: 8rem; }
.commentary { display: flex; flex: 1 1 16rem; align-items: center; min-height: 2.6em; line-height: 1.3; }

/* The calendar is long on a phone, so these stay above it. */
@media (width < 54rem) {
  .replay { grid-row: 3; }
  .commentary { min-height: 3.9em; }
}

.unfinished { display: none; }

@media print {
  .replay { display: none; }
  .unfinished { display: block; grid-row: 3; font-weight: 700; }
}
