.label { display: inline-flex; align-items: center; gap: 0.55em; }
