.question {
  background: var(--card);
  border: 1px solid var(--border);
  border-radius: 14px;
  box-shadow: var(--lift);
}

.question > header {
  display: flex;
  align-items: center;
  justify-content: space-between;
  gap: 1rem;
  padding: 1.1rem 1.25rem 0;
}

h2 { font-size: 1.45rem; outline: none; }

.asked-again, .loss {
  display: flex;
  gap: 0.6rem;
  margin: 0.75rem 1.25rem 0;
  padding: 0.6rem 0.75rem;
  border-radius: 8px;
  background: var(--tone-soft);
  overflow-wrap: anywhere;
}

.asked-again :global(svg), .loss :global(svg) { flex: none; margin-top: 0.15rem; color: var(--tone); }

.chain { padding: 0.9rem 1.25rem 1.1rem; animation: arrive 0.25s ease-out; }

.passage { padding: 0.7rem 1rem 0.8rem; border: 1px solid var(--border); border-radius: 10px; }
.passage.changed { border-color: color-mix(in oklab, var(--changed) 45%, transparent); }
.passage.target { border-color: var(--warning-mark); box-shadow: 0 0 0 3px var(--warning-soft); }
.passage.earlier { --wording-size: 0.98rem; padding-block: 0.5rem; }

.passage > header {
  display: flex;
  align-items: center;
  gap: 0.45rem;
  margin-bottom: 0.25rem;
  color: var(--muted-foreground);
  font-size: 0.82rem;
}

.passage :global(.edit) { margin-block: -0.3rem; margin-right: -0.5rem; color: var(--muted-foreground); }

.joint {
  margin: 0 0 0 1.45rem;
  padding: 0.55rem 0 0.55rem 0.9rem;
  border-left: 2px solid var(--destructive);
  overflow-wrap: anywhere;
}

.joint b { color: var(--destructive); font-weight: 600; }
.joint.asking { border-left: 2px dashed var(--warning-mark); color: var(--muted-foreground); }

.to-check {
  --wording-size: 0.98rem;
  display: grid;
  grid-template-columns: minmax(0, 1fr);
  gap: 0.25rem;
  margin: 0 1.25rem 1.1rem;
  padding-left: 0.9rem;
  border-left: 2px solid var(--warning-mark);
  overflow-wrap: anywhere;
}

.to-check h3 { color: var(--warning); font-size: 0.82rem; }
.asked-for { font-weight: 600; white-space: pre-wrap; }
.since { color: var(--muted-foreground); }

.question > footer {
  display: grid;
  grid-template-columns: 1fr 1fr;
  gap: 0.6rem;
  padding: 1rem 1.25rem 1.15rem;
  border-top: 1px solid var(--border);
  border-radius: 0 0 14px 14px;
  background: var(--muted);
}

footer > textarea, footer > p { grid-column: 1 / -1; }
footer > textarea { min-height: 2.5rem; background: var(--card); }

.verdict {
  display: grid;
  gap: 0.1rem;
  align-content: center;
  height: auto;
  padding: 0.6rem 0.75rem;
  border: 1px solid color-mix(in oklab, var(--tone) 55%, transparent);
  background: var(--tone-soft);
  color: var(--tone);
  white-space: normal;
}

.verdict:hover { background: color-mix(in oklab, var(--tone) 14%, var(--tone-soft)); }
.verdict strong { display: flex; align-items: center; justify-content: center; gap: 0.4rem; font-size: 1.02rem; }
.verdict small { color: inherit; font-weight: 400; }

.pass-all { grid-column: 1 / -1; justify-self: start; }

@keyframes arrive { from { opacity: 0; translate: 0 6px; } }
@media (prefers-reduced-motion: reduce) { .chain { animation: none; } }
