/* The four stages read as steps, each of which includes those before it. */
.stages { display: grid; grid-template-columns: repeat(4, 1fr); gap: 0.5rem; counter-reset: stage; }
.stages button {
  padding: 0.6rem 0.1rem 0.2rem;
  border-top: 3px solid var(--accent);
  border-radius: 0;
  background: none;
  color: var(--muted-foreground);
  text-align: start;
  transition: border-color 0.3s, color 0.3s;
}
.stages button::before {
  counter-increment: stage;
  content: counter(stage) / "";
  margin-right: 0.5em;
  color: var(--curve);
}
.stages button:hover { color: var(--foreground); }
.stages .done { border-color: color-mix(in srgb, var(--curve) 45%, var(--accent)); }
.stages [aria-pressed="true"] { border-color: var(--curve); color: var(--foreground); font-weight: 600; }

.intro { min-height: 1.75rem; }

.chart {
  position: relative;
  height: clamp(17rem, 42vh, 27rem);
  margin: 1.2rem 0.25rem 1.4rem 2.3rem;
  border-bottom: 1px solid var(--input);
  color: var(--muted-foreground);
  font-size: 0.75rem;
  font-variant-numeric: tabular-nums;
}
.chart > *, .chart > div > span { position: absolute; white-space: nowrap; }
.chart > svg { width: 100%; height: 100%; }

.axis-title { top: -1.6rem; left: -2.3rem; }
.y-tick { inset-inline: 0; border-top: 1px solid #ffffff0d; }
.y-tick span { right: calc(100% + 0.5rem); translate: 0 -50%; }
.x-tick { top: 100%; height: 5px; border-left: 1px solid var(--input); }
.x-tick span { top: 0.45rem; translate: -50%; }
.chart > .nothing { inset: 40% 1rem auto; font-size: 0.9rem; text-align: center; white-space: normal; }

path { fill: none; stroke-linejoin: round; stroke-linecap: round; vector-effect: non-scaling-stroke; }
.curve, .ahead { stroke: var(--curve); stroke-width: 2; }
.ahead { stroke-dasharray: 2 6; }
.doubt { fill: var(--curve); opacity: 0.12; }

.future { inset-block: 0; right: 0; background: linear-gradient(to right, #ffffff09, transparent); }
.future span { top: 0.3rem; right: 0.4rem; }
.reach { inset-inline: 0; border-top: 1px dashed color-mix(in srgb, var(--tone) 35%, transparent); }
.reach span { top: 0.15rem; left: 0.4rem; color: var(--tone); }
.break { inset-block: 0; border-left: 1px dashed var(--muted-foreground); }
.break span { bottom: 0.3rem; z-index: 1; padding-inline: 0.3rem; translate: -50%; background: var(--card); }

.episode { inset-block: 0; box-sizing: content-box; margin-left: -7px; padding-inline: 7px; }
.episode { background: linear-gradient(#ffffff12, transparent); }
.episode span { top: 0.3rem; left: 50%; translate: -50%; font-weight: 600; }
.episode.confirmed { background: linear-gradient(#ffb45438, #ffb45405); color: var(--outburst); }

.mark { display: grid; place-items: center; width: 18px; height: 18px; margin: -9px; border-radius: 50%; }
.mark:hover { scale: 1.5; cursor: pointer; }
.bursting { background: radial-gradient(closest-side, var(--outburst) 45%, transparent); }
/* It's the arrow's bar, and not its middle, that marks the limit. */
.limit { margin-top: -2px; color: var(--tone); }
.arrow { width: 12px; height: 16px; stroke: currentColor; stroke-width: 1.4; }

.legend { display: flex; flex-wrap: wrap; gap: 0.3rem 1.3rem; padding: 0; color: var(--muted-foreground); font-size: 0.82rem; }
.legend li { display: flex; align-items: center; gap: 0.55em; margin: 0; }
.line { width: 1.2rem; border-top: 2px solid var(--curve); }

@media (prefers-reduced-motion: no-preference) {
  .chart > *, path { transition: 0.7s ease; transition-property: top, left, width, d; }
}

@media (width < 40rem) {
  .stages { font-size: 0.75rem; }
  .stages button { display: grid; place-content: start; white-space: normal; }
  .x-tick:nth-child(even) span { display: none; }
  .estimate { scale: 0.75; }
}
