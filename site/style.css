@import "stet/look";

@palette { color: #5fd9bb; gray: cool }

:root {
  --background: light-dark(white, #0a0f1f);
  --card: light-dark(white, #10172b);
  --popover: light-dark(white, #151d35);
  --muted: light-dark(#f5f7fb, #17203a);
  --secondary: light-dark(#eef1f7, #1b2442);
  --accent: light-dark(#e3e8f2, #212c4d);
  --border: light-dark(#d9dfeb, #242f4e);
  --muted-foreground: light-dark(#4d5873, #9fabc8);
  --radius: 10px;
  --font-heading: "Iowan Old Style", "Palatino Linotype", Palatino, "Noto Serif", Georgia, serif;

  --curve: light-dark(#0b8068, #6fe3c6);
  --outburst: light-dark(#a85c00, #ffb454);
}

/* A screen is always dark, since it's used at night beside a telescope. The light colors are for paper. */
@media screen {
  :root { color-scheme: dark; }
  body { background: radial-gradient(70rem 26rem at 75% -6rem, #1b2c55, transparent) no-repeat var(--background); }
}

h1, h2 { font-family: var(--font-heading); font-weight: 500; letter-spacing: 0; }
h2 { margin: 0; font-size: 1.3rem; }
p { margin: 0; }

.panel {
  print-color-adjust: exact;
  display: grid;
  grid-template-columns: minmax(0, 1fr);
  align-content: start;
  gap: 1rem;
  padding: clamp(0.9rem, 2vw, 1.4rem);
  border: 1px solid var(--border);
  border-radius: 14px;
  background: var(--card);
}

/* Each instrument has a color and a shape, so that neither is needed alone. */
.swatch {
  display: inline-block;
  flex: none;
  width: 9px;
  height: 9px;
  border: 1.5px solid var(--tone);
  border-radius: 50%;
  background: var(--tone);
}
.swatch.hollow { background: var(--card); }
.tone-0 { --tone: light-dark(#27304a, #e9eefc); }
.tone-1 { --tone: light-dark(#1565c0, #6cb2ff); }
.tone-2 { --tone: light-dark(#8a3ac8, #d59bff); }
.tone-3 { --tone: light-dark(#c2305a, #ff93ae); }
.tone-4 { --tone: light-dark(#5d7a00, #c5e26b); }
.tone-5 { --tone: light-dark(#8a5a2b, #d9b28c); }
.swatch:is(.tone-1, .tone-4) { border-radius: 1px; scale: 0.92; }
.swatch:is(.tone-2, .tone-5) { border-radius: 1px; scale: 0.88; rotate: 45deg; }

/* A name and a number, side by side in a form. */
.pair { display: grid; grid-template-columns: 3fr 2fr; gap: 0.75rem; }
.pair :is(label, input) { width: 100%; min-width: 0; }

/* A tab's explanation, with its button beside it. */
.intro { display: flex; flex-wrap: wrap; align-items: center; justify-content: space-between; gap: 0.75rem 2rem; }
.intro p { flex: 1 1 24rem; max-width: 46rem; }

/* Red light. Menus and dialogs are drawn above the page, so each needs a tint of its own. */
:root:has(#red-light[aria-pressed="true"]) {
  &, :is(dialog, [popover]) { filter: url(#red-only); }
}
