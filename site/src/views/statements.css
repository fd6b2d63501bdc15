.statements { display: flex; flex-direction: column; height: 100%; background: var(--card) }

header {
  display: flex;
  align-items: center;
  gap: 0.75rem;
  padding: 0.4rem 0.75rem 0 1rem;
  border-bottom: 1px solid var(--border);
}

header > :global([role=tablist]) {
  flex: 1;
  flex-wrap: wrap;
  min-width: 0;
  max-height: 7rem;
  overflow-y: auto;
  border: 0;
  box-shadow: none;
  gap: 0;
}

header :global([role=tab]) { min-width: 2.1rem; justify-content: center }

.panel { display: flex; flex: 1; flex-direction: column; min-height: 0; margin: 0; padding: 0 }

.sheet-heading {
  display: flex;
  align-items: center;
  gap: 0.15rem;
  padding: 0.7rem 0.75rem 0.7rem 1rem;
  border-bottom: 1px solid var(--border);
}

.sheet-heading hgroup { flex: 1; gap: 0 }
.sheet-heading p { margin: 0; font-size: 0.82rem }

.add-dialog { width: min(44rem, 100% - 2rem); max-width: none }
