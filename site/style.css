@import "stet/look";

@palette { color: #5fd9bb; gray: cool }

/* The page is always dark, since it's used at night beside a telescope. */
:root {
  color-scheme: dark;
  --background: #0a0f1f;
  --card: #10172b;
  --popover: #151d35;
  --muted: #17203a;
  --secondary: #1d2745;
  --accent: #263256;
  --border: #242f4e;
  --muted-foreground: #9fabc8;
  --radius: 10px;
  --font-heading: "Iowan Old Style", "Palatino Linotype", Palatino, "Noto Serif", Georgia, serif;

  --curve: #6fe3c6;
  --outburst: #ffb454;
}

body {
  background: radial-gradient(70rem 26rem at 75% -6rem, #1b2c55, transparent) no-repeat var(--background);
}

h1, h2 { font-family: var(--font-heading); font-weight: 500; letter-spacing: 0; }
h2 { margin: 0; font-size: 1.3rem; }
p { margin: 0; }

.panel {
  display: grid;
  grid-template-columns: minmax(0, 1fr);
  align-content: start;
  gap: 1rem;
  padding: clamp(0.9rem, 2vw, 1.4rem);
  border: 1px solid var(--border);
  border-radius: 14px;
  background: var(--card);
}

/* Each instrument has a color and a shape, so that neither is needed alone. */
.swatch {
  display: inline-block;
  flex: none;
  width: 9px;
  height: 9px;
  border: 1.5px solid var(--tone);
  border-radius: 50%;
  background: var(--tone);
}
.swatch.hollow { background: var(--card); }
.tone-0 { --tone: #e9eefc; }
.tone-1 { --tone: #6cb2ff; }
.tone-2 { --tone: #d59bff; }
.tone-3 { --tone: #ff93ae; }
.tone-4 { --tone: #c5e26b; }
.tone-5 { --tone: #d9b28c; }
.swatch:is(.tone-1, .tone-4) { border-radius: 1px; scale: 0.92; }
.swatch:is(.tone-2, .tone-5) { border-radius: 1px; scale: 0.88; rotate: 45deg; }

/* A name and a number, side by side in a form. */
.pair { display: grid; grid-template-columns: 3fr 2fr; gap: 0.75rem; }
.pair :is(label, input) { width: 100%; min-width: 0; }

/* A tab's explanation, with its button beside it. */
.intro { display: flex; flex-wrap: wrap; align-items: center; justify-content: space-between; gap: 0.75rem 2rem; }
.intro p { flex: 1 1 24rem; max-width: 46rem; }

/* Red light. Menus and dialogs are drawn above the page, so each needs a tint of its own. */
:root:has(#red-light[aria-pressed="true"]) {
  &, :is(dialog, [popover]) { filter: url(#red-only); }
}
