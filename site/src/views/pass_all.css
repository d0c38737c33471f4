/* Only the links scroll, so that the reason and the buttons stay in reach below hundreds of them. */
form.pinned { display: flex; flex-direction: column; align-items: stretch; max-height: calc(100dvh - 6rem); }
.links { min-height: 6rem; overflow: auto; }

h3 { margin: 0.9rem 0 0.5rem; color: var(--muted-foreground); overflow-wrap: anywhere; }
ol { display: grid; grid-template-columns: minmax(0, 1fr); gap: 0.5rem; margin: 0; padding: 0; list-style: none; }
li { margin: 0; }
li :global(p.loss), .newly { margin: 0.25rem 0 0.4rem 1rem; overflow-wrap: anywhere; }
.left-out { margin-bottom: 0.6rem; color: var(--warning); overflow-wrap: anywhere; }

textarea { flex: none; min-height: 2.5rem; max-height: 6rem; }
