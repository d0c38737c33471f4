.report {
  --wording-size: 1.02rem;
  display: grid;
  grid-template-columns: minmax(0, 1fr);
  gap: 1.6rem;
  max-width: 58rem;
  margin-inline: auto;
  padding: clamp(1rem, 4vw, 3rem);
  box-shadow: var(--lift);
  overflow-wrap: anywhere;
}

/* Paper can't be scrolled, so an ID has to wrap here too. */
.report :global(.id) { white-space: normal; }

header { display: flex; flex-wrap: wrap; gap: 1rem; align-items: end; justify-content: space-between; }
hgroup p { font-size: 0.78rem; font-weight: 600; letter-spacing: 0.06em; text-transform: uppercase; }
h2 { font-size: 2rem; }

h3 {
  margin-bottom: 0.8rem;
  padding-bottom: 0.4rem;
  border-bottom: 1px solid var(--foreground);
  font: 700 1.3rem var(--font-serif);
  break-after: avoid;
}

ol, ul { margin: 0; padding: 0; list-style: none; }
li { margin: 0; break-inside: avoid; }
.entries li + li { margin-top: 0.9rem; padding-top: 0.9rem; border-top: 1px solid var(--border); }

.title { display: flex; gap: 0.45rem; align-items: center; color: var(--muted-foreground); font-size: 0.85rem; }
.title > :global(:not(.id)) { flex: none; }

.outstanding { display: flex; gap: 0.75rem; align-items: baseline; justify-content: space-between; }
.outstanding > :global(.badge) { flex: none; }

.reason {
  display: grid;
  margin-top: 0.5rem;
  padding-left: 0.8rem;
  border-left: 2px solid var(--destructive);
}

.reason span { font-weight: 600; white-space: pre-wrap; }
.reason small, .spread, .lost { color: var(--muted-foreground); }
.spread, .lost { margin-top: 0.35rem; }

.coverage { display: grid; grid-template-columns: fit-content(30%) auto minmax(0, 1fr); gap: 0.5rem 0.9rem; }
.coverage li { display: grid; grid-column: 1 / -1; grid-template-columns: subgrid; align-items: baseline; justify-items: start; }

@media print {
  .report { max-width: none; padding: 0; border: 0; box-shadow: none; }
  .report :global(button:not(th button)) { display: none; }
}
