.welcome {
  position: absolute;
  inset: 50% 2% auto 57%;
  translate: 0 -50%;
  display: grid;
  gap: 1em;
  max-height: 100%;
  padding: 1.5em;
  overflow: auto;
  border-radius: 1.2em;
  background: var(--cream);
  box-shadow: 0 12px 40px #0007;
  color: var(--ink);
  font-size: max(12px, 19 * var(--unit));
  line-height: 1.35;
}

h2 { margin: 0; font-size: 2em; line-height: 1.05 }
ol { display: grid; gap: 0.6em; margin: 0; padding: 0; list-style: none }
li { margin: 0 }
li b { color: var(--primary-text) }
small { font-size: 0.75em; font-weight: 400; text-align: center }

.heats { display: grid; grid-template-columns: repeat(3, 1fr); gap: 0.5em }

button { height: auto; min-height: 0; padding: 0.6em 0.2em; font-size: inherit }
.heats button { display: grid; gap: 0.1em; background: var(--crust); line-height: 1.2 }
.heats [aria-pressed="true"] { background: #fff; box-shadow: inset 0 0 0 2px var(--primary) }
.best { color: var(--primary-text); font-weight: 700 }
.primary { font-size: 1.2em; font-weight: 700 }

/* The look keeps a high-contrast theme from recoloring a pressed button, so it needs the theme's own. */
@media (forced-colors: active) {
  .heats [aria-pressed="true"] { background: Highlight; box-shadow: none; color: HighlightText }
  .heats [aria-pressed="true"] small { color: inherit }
}

/* There's no hint yet, so the card can use its row, and stay off the pot. */
:global(.portrait) .welcome {
  inset: auto 1% calc(6px - var(--hint-height));
  translate: none;
  gap: 0.6em;
  padding: 1em 1.1em;
  font-size: max(12px, 25 * var(--unit));
}

:global(.portrait) h2 { font-size: 1.7em }
:global(.portrait) ol { gap: 0.45em }

/* A small stage has no room beside the pot, so the card uses the margin, and then covers the pot. */
@media (height < 520px), (width < 760px) {
  :global(:is(.landscape, .panorama)) .welcome {
    left: auto;
    right: max(-12%, 50% - 49cqw);
    width: min(98cqw, max(58%, 320px));
    max-height: calc(100cqh + 48px);
    gap: 0.5em;
    padding: 0.9em;
  }

  :global(:is(.landscape, .panorama)) h2 { font-size: 1.5em }
  :global(:is(.landscape, .panorama)) ol { gap: 0.3em }
}

@media (height < 360px) {
  h2 { display: none }
}

/* A panorama has that room after all. */
:global(.panorama) .welcome { right: max(0px, 50% - 49cqw); width: 61% }
