header { display: flex; align-items: center; gap: 0.6rem; }
header h2 { margin: 0; overflow-wrap: anywhere; }

.identity { display: grid; grid-template-columns: 1fr 1fr; gap: 0.75rem; }
.comparison { --wording-size: 1rem; padding: 0.5rem 0.75rem; border-radius: 8px; background: var(--muted); }

.verdicts { display: grid; gap: 0.4rem; margin: 0; padding: 0; list-style: none; outline: none; }
.verdicts:empty { display: none; }

.verdicts li {
  display: grid;
  grid-template-columns: auto minmax(0, 1fr) auto;
  gap: 0.6rem;
  align-items: baseline;
  margin: 0;
  overflow-wrap: anywhere;
}
