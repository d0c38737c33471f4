@import "stet/look";

@palette { color: #14606e; gray: warm }

:root {
  --font-serif: Charter, "Iowan Old Style", "Sitka Text", Cambria, Georgia, "Liberation Serif", serif;
  --background: var(--card);
  --paper: light-dark(#f7f5f0, #141413);
  --changed: light-dark(#4f3fc0, #b3a8ff);
  --changed-soft: light-dark(#eeecff, #292548);
  --lift: 0 1px 2px rgb(0 0 0 / 0.05), 0 8px 24px -12px rgb(0 0 0 / 0.16);
}

@media screen { html, body { background: var(--paper); } }

h1, h2 { font-family: var(--font-serif); letter-spacing: -0.01em; }
h3 { font-size: 0.9rem; }
h1, h2, h3, p { margin: 0; }

.screen { max-width: 86rem; margin-inline: auto; padding: 1.25rem clamp(0.75rem, 2.5vw, 2rem) 3rem; }

.panel { background: var(--card); border: 1px solid var(--border); border-radius: 14px; }

/* Each status and ruling has one color, wherever it's shown. */
.changed, .removed { --tone: var(--changed); --tone-soft: var(--changed-soft); }
.waiting, .to_check { --tone: var(--warning); --tone-soft: var(--warning-soft); }
.needs_work, .state.open { --tone: var(--destructive); --tone-soft: var(--destructive-soft); }
.cleared, .unaffected, .done, .not_needed { --tone: var(--success); --tone-soft: var(--success-soft); }
.not_reached, .taken_out { --tone: var(--muted-foreground); --tone-soft: var(--secondary); }

.badge { background: var(--tone-soft, var(--secondary)); color: var(--tone, inherit); }

.change { margin-bottom: 0.15rem; }
.change .badge { vertical-align: baseline; }

.id { color: var(--foreground); font-weight: 650; white-space: nowrap; }

.wording {
  font: var(--wording-size, 1.15rem) / 1.5 var(--font-serif);
  white-space: pre-wrap;
  overflow-wrap: anywhere;
}

/* The comparison is made for long documents. Here it has to read as one sentence among others, and
   a struck-out number has to stay legible. A moved line keeps its note, which is its only mark. */
.wording .prose-toolbar, .wording .prose-row:not([data-change^="moved"]) .prose-note { display: none; }
.wording .prose-row { margin: 0; padding: 0; background: none; }
.wording del { color: var(--destructive); background: var(--destructive-soft); text-decoration-thickness: 1px; }
.wording ins { background: color-mix(in oklab, var(--success-mark) 22%, transparent); text-decoration-thickness: 1px; }
.respaced { color: var(--changed); font-size: 0.85rem; font-weight: 550; }

.wide-dialog { width: min(42rem, 100vw - 1.5rem); max-width: none; }
.wide-dialog form { display: grid; grid-template-columns: minmax(0, 1fr); gap: 0.9rem; max-width: none; }
.wide-dialog h2 { font-size: 1.4rem; }
.wide-dialog footer { flex-wrap: wrap; margin: 0; }

.forecast { color: var(--warning); font-weight: 550; }
.forecast:empty { display: none; }
