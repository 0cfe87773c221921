.page { max-width: 76rem; margin-inline: auto; padding: 0 clamp(0.6rem, 3vw, 2rem) 4rem; }
main { display: grid; grid-template-columns: minmax(0, 1fr); gap: 1.1rem; }

.heading { display: flex; flex-wrap: wrap; align-items: end; justify-content: space-between; gap: 0.8rem; }
h1 { font-size: clamp(1.8rem, 4vw, 2.5rem); overflow-wrap: anywhere; }

.findings { display: grid; grid-template-columns: repeat(auto-fit, minmax(min(24rem, 100%), 1fr)); gap: 1.1rem; }

footer { margin-top: 1.5rem; font-size: 0.85rem; text-align: center; }
