/* Only the links scroll, so that the reason and the buttons stay in reach below hundreds of them. */
.links { max-height: max(8rem, 100dvh - 19rem); overflow: auto; }

h3 { margin: 0.9rem 0 0.5rem; color: var(--muted-foreground); overflow-wrap: anywhere; }
ol { display: grid; grid-template-columns: minmax(0, 1fr); gap: 0.5rem; margin: 0; padding: 0; list-style: none; }
li { margin: 0; }
li :global(p.loss), .newly { margin: 0.25rem 0 0.4rem 1rem; overflow-wrap: anywhere; }
.left-out { margin-bottom: 0.6rem; color: var(--warning); overflow-wrap: anywhere; }

textarea { min-height: 2.5rem; max-height: 6rem; }
