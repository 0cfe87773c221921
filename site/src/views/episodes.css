.episodes { display: grid; gap: 0.9rem; margin: 0; padding: 0; list-style: none; }
li { display: grid; gap: 0.35rem; margin: 0; padding-bottom: 0.9rem; border-bottom: 1px solid var(--border); }
.row { justify-content: space-between; }
.rule { font-size: 0.85rem; }
