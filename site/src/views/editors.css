.editor { width: min(36rem, 100vw - 1rem); max-width: none; }
form { display: grid; grid-template-columns: minmax(0, 1fr); gap: 1rem; max-width: none; }
footer { display: flex; gap: 0.5rem; }
.aside { margin-right: auto; }
