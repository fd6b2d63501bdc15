.result {
  container-type: inline-size;
  display: grid;
  grid-template-columns: minmax(0, 1fr);
  gap: 1.1rem;
  max-width: 80rem;
  margin-inline: auto;
  padding: 1.25rem clamp(1rem, 2vw, 1.5rem) 3rem;
}

.summary { display: flex; flex-wrap: wrap; align-items: center; gap: 0.5rem }
.summary h2 { flex: 1 1 19rem; margin: 0; font-size: 1.6rem }

/* The buttons go below the heading together, and on a phone they fill two rows. */
.exports { display: flex; flex-wrap: wrap; gap: 0.5rem }
.exports > :global(button) { flex: 1 1 auto }

.stages {
  display: flex;
  flex-wrap: wrap;
  gap: 0.15rem 0.6rem;
  margin: -0.6rem 0 0;
  padding: 0;
  list-style: none;
  color: var(--muted-foreground);
  font-size: 0.85rem;
}

.stages li { margin: 0 }
.stages li:not(:last-child)::after { content: "→" / ""; margin-inline-start: 0.6rem }
.stages b { color: var(--foreground) }

.stats { display: flex; flex-wrap: wrap; gap: 0.5rem 1.25rem; margin: 0 }
.stats > div { flex: 1 1 0; min-width: max-content; padding-top: 0.5rem }
.stats dd { font-size: clamp(1.15rem, 3.4cqw, 1.6rem) }
