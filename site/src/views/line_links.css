.line-links { display: inline-flex; flex-wrap: wrap; align-items: center; gap: 0.25rem }

.line-link {
  width: auto;
  padding: 0.1rem 0.3rem;
  border-radius: 0.25rem;
  background: var(--secondary);
  color: var(--primary-text);
  font: 0.75rem/1.5 var(--font-figures);
  cursor: pointer;
}

.line-link:hover { background: var(--selected); text-decoration: underline }
