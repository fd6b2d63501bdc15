@import "stet/look";

@palette { color: #14665a; gray: warm }

:root {
  --font-heading: "Iowan Old Style", "Palatino Linotype", Palatino, Charter, Georgia, serif;
  --font-figures: ui-monospace, "SF Mono", Menlo, Consolas, "DejaVu Sans Mono", monospace;
}

/* Each status, and each kind of finding, has one color wherever it's shown. */
.is-verified {
  --tone: var(--success);
  --tone-mark: var(--success-mark);
  --tone-soft: var(--success-soft);
}

.is-question {
  --tone: var(--warning);
  --tone-mark: var(--warning-mark);
  --tone-soft: var(--warning-soft);
}

.is-difference, .is-gap {
  --tone: var(--destructive);
  --tone-mark: var(--destructive);
  --tone-soft: var(--destructive-soft);
}

.is-unchecked, .is-warning {
  --tone: var(--muted-foreground);
  --tone-mark: var(--input);
  --tone-soft: var(--secondary);
}

h2 { font-family: var(--font-heading) }

.app { display: flex; flex-direction: column; min-height: 100dvh }

.top-bar {
  display: flex;
  align-items: center;
  gap: 0.25rem;
  height: 3.25rem;
  flex: none;
  padding-inline: 1rem 0.75rem;
  border-bottom: 1px solid var(--border);
  background: var(--sidebar);

  h1 { flex: 1; margin: 0 0.4rem; font-size: 1.05rem; line-height: 1.1 }
}
