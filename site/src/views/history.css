.badge.lapsed { --tone: var(--muted-foreground); --tone-soft: var(--secondary); text-decoration: line-through; }

@media screen { .history { max-height: 40rem; } }

/* The table's own least widths leave too little of a sheet of paper for the reason and the time. */
@media print {
  .history :global(table) { table-layout: fixed; }
  .history :global(th) { width: 6.5rem; }
  .history :global(th:nth-child(1)) { width: 8.5rem; }
  .history :global(th:nth-child(3)) { width: auto; }
  .history :global(th:nth-child(5)) { width: 7.5rem; }
}
