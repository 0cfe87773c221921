.welcome {
  display: flex;
  flex-wrap: wrap;
  align-items: center;
  gap: 0.6rem 1.5rem;
  padding: 0.6rem 0.6rem 0.6rem 1rem;
  border: 1px solid #6fe3c630;
  border-radius: 14px;
  background: #6fe3c60f;
}
.welcome p { flex: 1 1 20rem; max-width: none; }

.steps { display: grid; grid-template-columns: repeat(auto-fit, minmax(15rem, 1fr)); gap: 1.1rem; margin: 0; padding: 0; }
.steps li { grid-template-columns: auto 1fr; gap: 0.75rem; margin: 0; }
.steps li > :global(svg) { width: 1.4rem; height: 1.4rem; color: var(--muted-foreground); }
.steps .done > :global(svg) { color: var(--curve); }
.steps .link { font-size: 1rem; font-weight: 600; }
.steps .done .link { color: var(--muted-foreground); text-decoration: none; }
