.toolbar { display: flex; align-items: center; gap: 0.375rem; margin-inline-start: auto }
