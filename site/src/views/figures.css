.figures { display: grid; grid-template-columns: repeat(4, 1fr); gap: 1rem; margin: 0; }
.compared { display: grid; grid-template-columns: 1fr 1fr; gap: 1rem; margin: 0; }
.figures > div, .compared > div { padding-left: 0.9rem; border-left: 1px solid var(--accent); }
dt, .muted { color: var(--muted-foreground); font-size: 0.85rem; font-weight: 400; }
dd { margin: 0; overflow-wrap: anywhere; }
.value { font-family: var(--font-heading); font-size: clamp(1.4rem, 3vw, 1.9rem); line-height: 1.3; }
.caveat, .since { font-size: 0.85rem; }

@media (width < 48rem) {
  .figures { grid-template-columns: 1fr 1fr; }
}
