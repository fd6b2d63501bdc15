.findings { display: grid; grid-template-columns: minmax(0, 1fr); gap: 0.6rem; outline: none }

.finding {
  display: grid;
  grid-template-columns: minmax(0, 1fr);
  gap: 0.4rem;
  padding: 0.7rem 0.9rem;
  border: 1px solid var(--border);
  border-radius: var(--radius);
  background: var(--card);
}

header { display: flex; flex-wrap: wrap; align-items: center; gap: 0.25rem 0.6rem }
h3 { flex: 1 1 14rem; margin: 0; font-size: 0.98rem }
.finding > p { margin: 0; color: var(--muted-foreground); font-size: 0.88rem }

.kind {
  padding: 0.1rem 0.5rem;
  border-radius: 1rem;
  background: var(--tone-soft);
  color: var(--tone);
  font-size: 0.75rem;
  font-weight: 600;
}

.all-clear {
  display: flex;
  align-items: center;
  gap: 0.5rem;
  padding: 0.7rem 0.9rem;
  border-radius: var(--radius);
  background: var(--tone-soft);
  color: var(--tone);
  font-weight: 500;
}
