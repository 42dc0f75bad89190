.tally { width: min(38rem, 100vw - 1.5rem); max-width: none }

hgroup { text-align: center }

dl { display: grid; grid-template-columns: 1fr 1fr; gap: 0.5rem; margin-block: 1rem }
dl div { display: flex; justify-content: center; align-items: baseline; gap: 0.5rem }
dt, dd { margin: 0; color: inherit }
dd { font-weight: 700 }

dl .major {
  flex-direction: column-reverse;
  align-items: center;
  gap: 0;
  padding: 0.9rem;
  border-radius: var(--radius);
  background: var(--cloth);
  color: var(--cream);
}

.major dd { color: var(--gold); font-size: clamp(2rem, 9vw, 3.2rem); line-height: 1.1 }
.major + .major dd { color: #ff9186 }

/* This keeps the top of the bill in sight. */
@media (height < 520px) and (width >= 640px) {
  dl { grid-template-columns: repeat(4, 1fr); margin-block: 0.6rem }
  dl .major { grid-column: span 2; padding: 0.3rem }
}

.row { justify-content: center }

ul { display: grid; gap: 0.25rem; margin: 0; padding: 0 }
li { display: flex; flex-wrap: wrap; align-items: center; gap: 0 0.5rem; margin: 0 }

.unscored { font-style: italic }
.unscored :global(.dumpling) { border-style: dashed; background: none; font-style: normal }
.earned span { padding-inline: 0.5rem; border-radius: 0.8rem; background: var(--gold) }
.earned small { color: inherit }
