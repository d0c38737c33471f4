.paste { display: grid; gap: 0.5rem; padding: 0; border: 0; background: none; text-align: start; }
.paste.dropping textarea { border-color: var(--ring); background: var(--selected); }

textarea {
  height: 11rem;
  max-height: none;
  field-sizing: fixed;
  font: 0.8rem / 1.6 ui-monospace, Menlo, Consolas, "Liberation Mono", monospace;
  tab-size: 4;
}

.problems {
  margin: 0;
  padding: 0.6rem 0.9rem;
  border-radius: 8px;
  background: var(--destructive-soft);
  color: var(--destructive);
  list-style: none;
  overflow-wrap: anywhere;
}
