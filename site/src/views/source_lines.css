.lines {
  flex: 1;
  min-height: 0;
  margin: 0;
  padding: 0.5rem 0 2rem;
  overflow: auto;
  list-style: none;
}

.line {
  margin: 0;
  border-inline-start: 3px solid var(--tone-mark, transparent);
  background: var(--tone-soft, none);
}

.line.open { box-shadow: inset 0 0 0 1.5px var(--ring) }

.line-text {
  display: grid;
  grid-template-columns: 2.2rem minmax(0, 1fr) auto;
  align-items: baseline;
  gap: 0.6rem;
  width: 100%;
  min-height: 0;
  padding: 0.18rem 0.75rem 0.18rem 0;
  border-radius: 0;
  font: 0.78rem/1.55 var(--font-figures);
  text-align: start;
  white-space: normal;
  outline-offset: -2px;
}

.line-text:hover:enabled { background: color-mix(in srgb, var(--foreground) 5%, transparent) }

.line-number { color: var(--muted-foreground); text-align: end }
.words { overflow-wrap: anywhere }

.tag {
  color: var(--tone, var(--muted-foreground));
  font: 0.72rem var(--font-sans);
  white-space: nowrap;
}

.date { color: var(--primary-text); font-weight: 600 }

.amount {
  padding: 0.05rem 0.2rem;
  border-radius: 0.2rem;
  background: var(--accent);
  font-weight: 600;
}

.role-transaction .figure:not(.amount), .role-balance .figure, .role-daily_balance .figure {
  text-decoration: underline double var(--input);
  text-underline-offset: 0.2em;
}

.role-heading .words { font-weight: 700 }

.pencil { color: var(--warning); font-style: italic }

:is(.role-set_aside, .role-skipped, .role-spare_balance) .words {
  color: var(--muted-foreground);
  font-style: italic;
}

:is(.role-set_aside, .role-skipped, .role-spare_balance) .date { color: inherit; font-weight: inherit }
.role-skipped .words { text-decoration: line-through }

.line-detail p { margin: 0 }

.line-detail {
  display: grid;
  gap: 0.4rem;
  padding: 0.15rem 0.75rem 0.6rem 2.8rem;
  font-size: 0.85rem;
}
