header {
  display: grid;
  grid-template-columns: 1fr auto 1fr;
  align-items: center;
  gap: 0.5rem;
  padding-inline: clamp(0.75rem, 2.5vw, 2rem);
  background: #0004;
}

h1 { margin: 0; font-size: 1.5rem; white-space: nowrap }

.scoreboard { display: flex; gap: clamp(1rem, 4vw, 2.5rem); margin: 0 }
.scoreboard div { display: flex; align-items: baseline; gap: 0.5rem }
dt { color: #fff3dcb0; font-size: 0.75rem; letter-spacing: 0.08em; text-transform: uppercase }
dd { min-width: 2ch; margin: 0; font-size: 1.5rem; font-weight: 700; font-variant-numeric: tabular-nums }
.points dd { color: var(--gold) }

.toolbar { grid-column: -2; display: flex; justify-content: end; gap: 0.25rem }
.toolbar button { color: var(--cream); font-size: 1.2rem }
.toolbar button:hover { background: #fff2 }

.hint {
  margin: 0;
  place-self: center;
  font-size: clamp(0.9rem, 2.4vw, 1.15rem);
  text-align: center;
}

@media (width < 760px) {
  header { grid-template-columns: 1fr auto }
  header:has(.scoreboard) h1 { display: none }
  .scoreboard div { flex-direction: column; gap: 0; line-height: 1.15 }
}
