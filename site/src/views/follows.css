.follows { display: grid; gap: 0.4rem; }

.suggestion {
  max-width: min(26rem, 55vw);
  overflow: hidden;
  color: var(--muted-foreground);
  text-overflow: ellipsis;
  white-space: nowrap;
}
