.reach { display: block; width: 100%; height: auto; user-select: none; }

.column {
  fill: var(--muted-foreground);
  font-size: 10.5px;
  font-weight: 600;
  letter-spacing: 0.06em;
  text-transform: uppercase;
}

.edge.quiet { --tone: color-mix(in oklab, var(--input) 55%, var(--card)); }
.line { fill: none; stroke: var(--tone); stroke-width: 2; transition: stroke 0.3s; }
.head { fill: var(--tone); }
.quiet .line { stroke-width: 1.2; }
.edge.waiting .line { stroke-dasharray: 5 4; }
.edge.dropped .line { stroke-dasharray: 1 5; stroke-linecap: round; }
.edge.current .line { stroke-width: 3; animation: travel 0.9s linear 4; }

.node { cursor: pointer; }
.node:hover > rect { stroke-width: 2; }
.node > rect { fill: var(--tone-soft); stroke: var(--tone); transition: fill 0.3s, stroke 0.3s; }
.node.not_reached > rect { fill: var(--card); stroke: color-mix(in oklab, var(--input) 55%, var(--card)); }
.node.removed > rect { fill: var(--card); stroke-dasharray: 3 3; }
.node.current > rect { stroke-width: 2.5; }

.name { fill: var(--foreground); font-size: 12.5px; font-weight: 650; }
.not_reached .name { fill: var(--muted-foreground); font-weight: 500; }
.removed .name { text-decoration: line-through; }
.standing { fill: var(--tone); font-size: 10.5px; }

.untested rect { fill: var(--destructive-fill); }
.untested text { fill: var(--destructive-foreground); font-size: 9.5px; font-weight: 600; text-anchor: middle; }

@keyframes travel { to { stroke-dashoffset: -18; } }
@media (prefers-reduced-motion: reduce) { .edge.current .line { animation: none; } }
