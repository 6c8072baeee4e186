.page {
  display: grid;
  grid-template-columns: minmax(0, 1fr);
  gap: 1rem;
  max-width: 100rem;
  margin: auto;
  padding: 1rem clamp(0.6rem, 1.6vw, 1.5rem) 2rem;
  background: none;
}

.results { display: grid; grid-template-columns: minmax(0, 1fr); align-content: start; gap: 1rem; }
main { display: grid; grid-template-columns: 19rem minmax(0, 1fr); align-items: start; gap: 1rem; }
.inputs { display: grid; grid-template-columns: repeat(auto-fit, minmax(17rem, 1fr)); gap: 1rem; }

@media (width < 76rem) {
  main { grid-template-columns: minmax(0, 1fr); }
}

@media print {
  main { display: block; }
  .inputs { display: none; }
}
