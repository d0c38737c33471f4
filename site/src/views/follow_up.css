.findings { margin: 0; padding: 0; list-style: none; }
li { margin: 0; break-inside: avoid; }
li + li { margin-top: 0.9rem; padding-top: 0.9rem; border-top: 1px solid var(--border); }

dl {
  display: grid;
  grid-template-columns: 7.5rem minmax(0, 1fr);
  gap: 0.25rem 0.9rem;
  align-items: baseline;
  margin: 0.4rem 0 0;
}

dt { margin: 0; color: var(--muted-foreground); font-size: 0.85rem; font-weight: 400; }
dd { margin: 0; }
dd small { white-space: nowrap; }
.given { margin-right: 0.25rem; font-weight: 600; white-space: pre-wrap; }
