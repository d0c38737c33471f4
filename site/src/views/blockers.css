.blockers { display: grid; gap: 0.5rem; width: 100%; margin: 0; padding: 0; list-style: none; }

li {
  display: grid;
  grid-template-columns: auto minmax(0, 1fr);
  gap: 0.5rem 0.6rem;
  margin: 0;
  padding: 0.75rem 0.9rem;
  border-radius: 10px;
  background: var(--destructive-soft);
}

li > :global(svg) { width: 1.25rem; height: 1.25rem; color: var(--destructive); }
b { color: var(--destructive); }
.row { grid-column: 2; }
button { max-width: 100%; height: auto; min-height: 1.875rem; background: var(--card); text-align: start; white-space: normal; }

@media print { .row { display: none; } }
