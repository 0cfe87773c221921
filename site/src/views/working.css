.working { display: flex; flex-wrap: wrap; justify-content: space-between; gap: 0.4rem 1rem; margin: 0; }
.working { padding: 0.6rem 0.9rem; border: 1px solid var(--border); border-radius: var(--radius); }
dt { color: var(--muted-foreground); font-size: 0.8rem; font-weight: 400; }
dd { margin: 0; font-variant-numeric: tabular-nums; }
.when { display: flex; flex-basis: 100%; align-items: baseline; gap: 0.5rem; }
