.open-ends { display: grid; gap: 0.5rem; }

.notice {
  display: flex;
  flex-flow: row wrap;
  gap: 0.6rem;
  align-items: center;
  max-width: none;
  padding: 0.75rem 0.9rem;
  border-radius: 10px;
  background: var(--tone-soft);
  outline: none;
  overflow-wrap: anywhere;
}

.notice > :global(svg) { width: 1.25rem; height: 1.25rem; color: var(--tone); }
.notice > b, .notice > span { flex: 1 1 12rem; }
.notice b { color: var(--tone); }
.notice .small { background: var(--card); }
.outdated { margin-bottom: 1.25rem; }
input { width: 12rem; }

@media print { input { display: none; } }
