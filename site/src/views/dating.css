.dating { display: grid; grid-template-columns: 9.5rem 8.5rem 1fr; align-items: end; gap: 0.4rem 0.75rem; }
label, input:not([role="switch"]) { width: 100%; min-width: 0; }
.choice { grid-column: 3; width: auto; padding-block: 0.35rem; justify-self: end; }
.counted { grid-column: 1 / -1; font-size: 0.85rem; }

@media (width < 36rem) {
  .dating { grid-template-columns: 1fr 1fr; }
  .choice { grid-column: 1 / -1; justify-self: start; }
}
