.page {
  display: grid;
  grid-template-columns: minmax(0, 1fr);
  gap: 1rem;
  max-width: 100rem;
  margin: auto;
  padding: 1rem clamp(0.6rem, 1.6vw, 1.5rem) 2rem;
  background: none;
}

.results { display: grid; grid-template-columns: minmax(0, 1fr); align-content: start; gap: 1rem; }
