.entries { display: grid; grid-template-columns: minmax(0, 1fr); gap: 0.75rem }
.money-in { color: var(--success) }
.balance, time { color: var(--muted-foreground) }
.note { display: block; color: var(--destructive) }

.verdict {
  display: inline-flex;
  align-items: center;
  gap: 0.3rem;
  color: var(--tone);
  font-size: 0.85rem;
  vertical-align: middle;
}

.undecided {
  display: inline-block;
  width: auto;
  margin-inline-end: -0.4rem;
  padding: 0.05rem 0.35rem;
  border: 1px dashed var(--warning-mark);
  border-radius: 0.3rem;
  color: var(--warning);
  cursor: pointer;
}

.undecided:hover { border-style: solid; background: var(--warning-soft) }

/* The table scrolls with the pane, and its header stays in view. */
.entries :global(.data-table) { overflow: visible }
.entries :global(:is(th, td)) { padding-inline: 0.5rem }
.entries :global(:is(th, td):nth-child(6)) { padding-inline: 1.1rem 0 }
.entries :global(:is(th, td):first-child) { padding-inline-start: 0 }
.entries :global(:is(th, td):last-child) { padding-inline-end: 0 }

/* In a narrow pane, each row becomes two lines. */
@container (width < 46rem) {
  .entries :global(:is(table, tbody)) { display: block; min-width: 0 !important }
  .entries :global(:is(thead, colgroup)) { display: none }

  .entries :global(tbody tr:has(time)) {
    display: grid;
    grid-template: "what what what in out" "date status lines balance balance" / 5.4rem 5.8rem 1fr auto auto;
    align-items: baseline;
    gap: 0.15rem 0;
    height: auto;
    padding-block: 0.55rem;
    border-bottom: 1px solid var(--border);
  }

  .entries :global(tr:has(time) td) {
    display: block;
    width: auto !important;
    max-width: none;
    height: auto;
    padding: 0;
    border: 0;
    overflow: visible;
    background: none !important;
    box-shadow: none !important;
  }

  .entries :global(td:nth-child(1)) { grid-area: date; font-size: 0.85rem }
  .entries :global(td:nth-child(2)) { grid-area: what; min-width: 0 }
  .entries :global(td:nth-child(3)) { grid-area: in }
  .entries :global(td:nth-child(4)) { grid-area: out }
  .entries :global(td:nth-child(5)) { grid-area: balance; justify-self: end; font-size: 0.85rem }
  .entries :global(td:nth-child(6)) { grid-area: status; padding: 0 }
  .entries :global(td:nth-child(7)) { grid-area: lines }

  /* With no columns to say which way an amount went, it gets its sign. */
  .money-in, .money-out, .undecided { margin-inline: 0.4rem 0; font-weight: 600 }
  .money-in:not(:empty)::before, :global(td:nth-child(3)) .undecided::before { content: "+" }
  .money-out:not(:empty)::before, :global(td:nth-child(4)) .undecided::before { content: "−" }
  .money-in:empty, .money-out:empty { margin: 0 }
}
