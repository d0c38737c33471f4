.bar {
  display: grid;
  grid-template-columns: minmax(0, 1fr) auto minmax(max-content, 1fr);
  gap: 0 1.5rem;
  align-items: center;
  padding-inline: max(clamp(0.75rem, 2.5vw, 2rem), 50vw - 41rem);
  border-bottom: 1px solid var(--border);
  background: var(--card);
}

hgroup { display: flex; align-items: center; gap: 0.6rem; min-width: 0; margin: 0; color: var(--primary-text); }
hgroup :global(svg) { flex: none; width: 1.3rem; height: 1.3rem; }
h1 { overflow: hidden; color: var(--foreground); font-size: 1.2rem; text-overflow: ellipsis; white-space: nowrap; }

.tools { display: flex; gap: 0.25rem; justify-content: end; }

.bar :global([role="tablist"]) { margin: 0; border: 0; box-shadow: none; }
.bar :global([role="tab"]) { height: 3.4rem; font-size: 0.95rem; }
.screen :global([role="tabpanel"]) { margin: 0; padding: 0; }

@media (max-width: 52rem) {
  .bar { grid-template-columns: minmax(0, 1fr) auto; padding-top: 0.5rem; }
  .bar :global([role="tablist"]) { grid-area: 2 / 1 / 3 / -1; }
  .bar :global([role="tab"]) { flex: 1; justify-content: center; height: 2.75rem; }
}

@media print { .bar { display: none; } }
