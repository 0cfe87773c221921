.outlooks { display: grid; gap: 1rem; margin: 0; padding: 0; list-style: none; }
li { display: flex; flex-wrap: wrap; justify-content: space-between; gap: 0.35rem 1rem; margin: 0; }

.bands { display: flex; width: 100%; height: 8px; overflow: hidden; border-radius: 4px; background: var(--secondary); }
[data-chance="sure"] { background: var(--tone); }
[data-chance="likely"] { background: color-mix(in srgb, var(--tone) 60%, transparent); }
[data-chance="unlikely"] { background: color-mix(in srgb, var(--tone) 25%, transparent); }
[data-chance="near_sun"] { background: repeating-linear-gradient(135deg, #ffb45480 0 2px, transparent 0 6px); }

.ends { display: flex; justify-content: space-between; margin-top: -0.6rem; font-size: 0.75rem; }
.rule { font-size: 0.85rem; }
