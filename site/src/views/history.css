.badge.lapsed { --tone: var(--muted-foreground); --tone-soft: var(--secondary); text-decoration: line-through; }

@media screen { .history { max-height: 40rem; } }
