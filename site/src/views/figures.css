.figures { display: grid; grid-template-columns: repeat(4, 1fr); gap: 0.6rem 1rem; margin: 0; }
div { padding-left: 0.7rem; border-left: 2px solid var(--tone, var(--border)); }
dt { color: var(--muted-foreground); font-size: 0.8rem; font-weight: 400; }
dd { margin: 0; color: var(--tone, inherit); font-size: 1.3rem; font-weight: 650; font-variant-numeric: tabular-nums; }

@media (max-width: 34rem) { .figures { grid-template-columns: 1fr 1fr; } }
