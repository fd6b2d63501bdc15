.welcome {
  display: grid;
  gap: 1rem;
  width: min(50rem, 100%);
  margin-inline: auto;
  padding: clamp(1.5rem, 6vh, 4rem) 1.25rem 3rem;
}

h2 { font-size: clamp(1.8rem, 5vw, 2.6rem); line-height: 1.12; letter-spacing: -0.02em }
h2 em { color: var(--primary-text); white-space: nowrap }
hgroup p { max-width: 40rem; margin-block: 0.75rem; font-size: 1.1rem }

.privacy { display: flex; gap: 0.5rem; align-items: center; font-size: 0.85rem }

.illustration {
  display: grid;
  grid-template-columns: auto auto 1fr;
  align-items: center;
  gap: 1.25rem;
  margin: 1rem 0 0.5rem;
  padding: 1.25rem;
  border-radius: var(--radius);
  background: var(--muted);
  color: var(--muted-foreground);
}

pre { margin: 0; padding: 0; border: 0; background: none; font: 0.85rem/1.7 var(--font-figures) }

.tidied {
  display: grid;
  grid-template-columns: auto 1fr auto;
  gap: 0.4rem 1rem;
  padding: 0.75rem 1rem;
  border: 1px solid var(--border);
  border-radius: var(--radius);
  background: var(--card);
  color: var(--foreground);
  font-size: 0.9rem;

  b { text-align: end; font-variant-numeric: tabular-nums }
}

.promises {
  display: grid;
  grid-template-columns: repeat(auto-fit, minmax(13rem, 1fr));
  gap: 1rem 1.5rem;
  padding: 0;
  list-style: none;
  color: var(--muted-foreground);

  li { margin: 0 }
  strong { display: block; color: var(--foreground) }
}

@media (width < 42rem) {
  .illustration { grid-template-columns: 1fr; gap: 0.5rem; padding: 1rem }
  .illustration > :global(svg) { rotate: 90deg; justify-self: center }
}
