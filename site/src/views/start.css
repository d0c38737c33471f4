.start {
  display: grid;
  grid-template-columns: minmax(0, 5fr) minmax(0, 6fr);
  gap: 2rem 3.5rem;
  max-width: 74rem;
  padding-top: clamp(1.5rem, 5vh, 4rem);
}

.pitch { display: grid; gap: 0.6rem; align-content: center; justify-items: start; }
.pitch h1 { font-size: clamp(2.4rem, 5.2vw, 3.9rem); line-height: 1.02; letter-spacing: -0.025em; }
.pitch .primary { height: 2.9rem; padding-inline: 1.3rem; font-size: 1rem; }
.lead { margin-block: 0.6rem 1rem; color: var(--muted-foreground); font-size: 1.12rem; line-height: 1.55; }

figure { margin: 0; padding: 1rem 0.5rem 0.5rem 1rem; box-shadow: var(--lift); }

.promises { display: grid; gap: 1.25rem; align-content: start; margin: 0; padding: 1.25rem 0 0; list-style: none; }
.promises li { margin: 0; padding-left: 1rem; border-left: 2px solid var(--primary); color: var(--muted-foreground); }
.promises h2 { margin-bottom: 0.15rem; color: var(--foreground); font-size: 1.2rem; }

.own { display: grid; gap: 0.8rem; max-width: none; padding: 1.25rem; }
.own h2 { font-size: 1.3rem; }
.begin { display: grid; grid-template-columns: minmax(0, 1fr) auto; gap: 0.5rem; }

@media (max-width: 52rem) { .start { grid-template-columns: minmax(0, 1fr); } }
