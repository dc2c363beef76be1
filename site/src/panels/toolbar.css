.toolbar { display: flex; align-items: center; gap: 0.1rem }
.primary { margin-right: auto }
