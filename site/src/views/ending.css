.ending { display: grid; gap: 0.9rem; justify-items: start; padding: 1.75rem; box-shadow: var(--lift); }
h2 { font-size: 1.6rem; outline: none; }
p { color: var(--muted-foreground); font-size: 1rem; }
