.items { --wording-size: 1rem; --background: var(--card); padding: 1rem; }
