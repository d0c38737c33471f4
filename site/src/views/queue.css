.queue {
  display: grid;
  grid-template-columns: minmax(0, 10fr) minmax(0, 11fr);
  gap: 1.5rem;
  align-items: start;
}

.spread { padding: 0.75rem 0.5rem 0.75rem 1rem; }
.spread .fitted { max-height: 64vh; padding-bottom: 2.25rem; }

.up-next ol {
  display: flex;
  flex-wrap: wrap;
  gap: 0.4rem;
  max-height: 9rem;
  margin: 0.25rem -0.25rem 0;
  padding: 0.25rem;
  overflow: auto;
  list-style: none;
}

.up-next li { margin: 0; }

.up-next [aria-pressed="true"] {
  border-color: var(--warning-mark);
  background: var(--warning-soft);
  color: var(--warning);
}

@media (max-width: 60rem) { .queue { grid-template-columns: minmax(0, 1fr); } }
