.entries { display: grid; grid-template-columns: minmax(0, 1fr); gap: 0.75rem }
.money-in { color: var(--success) }
.balance, time { color: var(--muted-foreground) }
.note { display: block; color: var(--destructive) }
.verdict { display: inline-flex; align-items: center; gap: 0.3rem; color: var(--tone); font-size: 0.85rem; vertical-align: middle }

.undecided {
  display: inline-block;
  width: auto;
  margin-inline-end: -0.4rem;
  padding: 0.05rem 0.35rem;
  border: 1px dashed var(--warning-mark);
  border-radius: 0.3rem;
  color: var(--warning);
  cursor: pointer;
}

.undecided:hover { border-style: solid; background: var(--warning-soft) }
