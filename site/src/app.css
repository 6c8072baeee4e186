.page {
  display: grid;
  grid-template-columns: minmax(0, 1fr);
  gap: 1rem;
  max-width: 100rem;
  margin: auto;
  padding: 1rem clamp(0.6rem, 1.6vw, 1.5rem) 2rem;
  background: none;
}

main, .results { display: grid; grid-template-columns: minmax(0, 1fr); align-items: start; gap: 1rem; }
.inputs { display: grid; grid-template-columns: repeat(auto-fit, minmax(17rem, 1fr)); gap: 1rem; }

@media screen and (width >= 76rem) {
  main { grid-template: auto 1fr / 19rem minmax(0, 1fr); }
  .results { grid-row: span 2; }
}

@media print {
  .inputs { display: none; }
}
