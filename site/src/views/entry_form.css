.circumstances { display: grid; grid-template-columns: 1fr 7.5rem; gap: 0.75rem; }
.stars { display: grid; grid-template-columns: 1fr 1fr; gap: 0.75rem 1.25rem; }
.star-field { display: grid; grid-template-columns: 1fr 4.2rem; gap: 0.4rem; }
label, input, select, .star-field :global(input) { width: 100%; min-width: 0; }
.segmented { display: grid; grid-template-columns: 1fr 1fr; width: auto; }

/* The comet slides between its two stars, and dims as it nears the fainter. */
.eyepiece { display: grid; gap: 0.3rem; padding: 0.6rem 1.4rem 0.7rem; border-radius: var(--radius); background: #050814; }
.field { position: relative; height: 3.2rem; margin-inline: 8px; }
.field span { position: absolute; top: 50%; translate: -50% -50%; border-radius: 50%; }
.star { left: 0; width: 10px; height: 10px; background: white; box-shadow: 0 0 12px 3px #bcd2ff; }
.star.faint { left: 100%; width: 4px; height: 4px; box-shadow: 0 0 6px 1px #bcd2ff; }
.comet {
  left: calc(var(--faded) * 100%);
  width: 3.2rem;
  height: 3.2rem;
  background: radial-gradient(closest-side, white 4%, var(--curve) 22%, #6fe3c630 60%, transparent);
  opacity: calc(1 - 0.6 * var(--faded));
  transition: left 0.12s, opacity 0.12s;
}
.eyepiece p { display: flex; align-items: center; justify-content: space-between; gap: 1rem; min-height: 2.3rem; color: var(--muted-foreground); }
output { color: var(--foreground); font-family: var(--font-heading); font-size: 1.6rem; }

@media (width < 36rem) {
  .stars { grid-template-columns: 1fr; }
}
