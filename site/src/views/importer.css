.preview {
  --wording-size: 1rem;
  display: grid;
  gap: 0.75rem;
  max-height: 14rem;
  margin: 0;
  padding: 0.75rem;
  overflow: auto;
  border-radius: 8px;
  background: var(--muted);
  list-style: none;
}

.preview li { margin: 0; }
