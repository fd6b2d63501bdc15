.paste-form { display: grid; gap: 0.75rem; max-width: none }

textarea {
  width: 100%;
  min-height: 11rem;
  max-height: 45dvh;
  font: 0.85rem/1.6 var(--font-figures);
}
