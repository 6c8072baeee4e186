.swap { display: flex; align-items: end; gap: 0.4rem; }
