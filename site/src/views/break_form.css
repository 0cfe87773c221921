.fields { display: grid; grid-template-columns: 9.5rem 1fr; gap: 0.75rem; }
label, input { width: 100%; min-width: 0; }
.effects { display: grid; gap: 0.25rem; }
