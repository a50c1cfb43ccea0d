.toolbar { display: flex; align-items: center; gap: 0.15rem; margin-inline-start: auto }
