.revisions { max-height: 14rem; margin: -0.6rem 0 0; padding: 0; overflow-y: auto; font-variant-numeric: tabular-nums; }
.revisions li { display: flex; justify-content: space-between; gap: 1rem; margin: 0; padding-block: 0.3rem; }
.revisions li + li { border-top: 1px solid var(--border); }
strong { color: var(--curve); }
