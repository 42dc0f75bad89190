header {
  display: grid;
  grid-template-columns: 1fr auto 1fr;
  align-items: center;
  gap: 0.5rem;
  padding-inline: clamp(0.75rem, 2.5vw, 2rem);
  background: #0004;
}

h1 { margin: 0; font-size: 1.5rem; white-space: nowrap }

.scoreboard { display: flex; gap: clamp(0.4rem, 9vw - 1.3rem, 1.75rem); margin: 0 }
.scoreboard div { display: flex; align-items: baseline; gap: 0.5rem }
dt { color: #fff3dcb0; font-size: 0.75rem; letter-spacing: 0.08em; text-transform: uppercase }
dd { min-width: 2ch; margin: 0; font-size: 1.5rem; font-weight: 700; font-variant-numeric: tabular-nums }
.points dd { color: var(--gold) }

.bonus { position: relative; margin-inline: -0.25rem; padding-inline: 0.5rem; border-radius: 0.6rem; background: #fff2 }
.bonus.risen { background: var(--green) }
.bonus.fallen { background: var(--warning-red) }
.bonus:is(.risen, .fallen) dt { color: #fff }

.bonus .change {
  position: absolute;
  inset: calc(100% - 0.3rem) 0 auto;
  z-index: 1;
  border-radius: 0 0 0.6rem 0.6rem;
  background: inherit;
  font-size: 0.85rem;
  text-align: center;
  white-space: nowrap;
  pointer-events: none;
}

@media (prefers-reduced-motion: no-preference) {
  .bonus:is(.risen, .fallen) dd:not(.change) { animation: swell 500ms ease-out }
}

@keyframes swell {
  from { scale: 1.6 }
}

.toolbar { grid-column: -2; display: flex; justify-content: end; gap: 0.25rem }
.toolbar button { color: var(--cream); font-size: 1.2rem }
.toolbar button:hover { background: #fff2 }

.hint {
  margin: 0;
  place-self: center;
  font-size: clamp(0.9rem, 2.4vw, 1.15rem);
  text-align: center;
}

@media (width < 880px) {
  header { grid-template-columns: 1fr auto }
  header:has(.scoreboard) h1 { display: none }
}

@media (width < 660px) {
  .scoreboard div { flex-direction: column; gap: 0; line-height: 1.15 }
  dt { font-size: clamp(0.55rem, 2.9vw, 0.75rem); letter-spacing: 0.03em }
  dd { font-size: clamp(1rem, 9vw - 0.8rem, 1.5rem) }
}
