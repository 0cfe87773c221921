.records { display: grid; grid-template-columns: minmax(0, 1fr); align-content: start; gap: 1rem; min-height: 24rem; margin-top: 0.75rem; }
