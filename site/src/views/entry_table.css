.entries { display: grid; grid-template-columns: minmax(0, 1fr); gap: 0.75rem }
.money-in { color: var(--success) }
.balance, time { color: var(--muted-foreground) }
.note { display: block; color: var(--destructive) }
.status { color: var(--tone) }
.status::before { background: var(--tone-mark); color: var(--tone-mark) }
