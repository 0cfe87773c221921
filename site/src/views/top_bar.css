.bar { display: flex; align-items: center; gap: 0.25rem; min-height: 3.75rem; }
.title { display: flex; align-items: center; gap: 0.6rem; margin-right: auto; font-family: var(--font-heading); line-height: 1.1; }
.title img { flex: none; width: 1.6rem; }
