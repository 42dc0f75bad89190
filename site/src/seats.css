.seat {
  position: absolute;
  left: calc(var(--left) * var(--unit));
  top: calc(var(--top) * var(--unit));
  width: calc(var(--width) * var(--unit));
  height: calc(var(--height) * var(--unit));
  border-radius: calc(18 * var(--unit));
  background: none;
  color: var(--ink);
  font-size: calc(20 * var(--unit));
  line-height: 1.2;
  cursor: default;
  touch-action: none;
  transition: box-shadow 120ms;
}

.offered {
  cursor: pointer;
  box-shadow: 0 0 0 2px rgb(var(--mint-rgb) / 0.667);
}

.offered:hover {
  box-shadow: 0 0 0 4px rgb(var(--mint-rgb)), 0 0 24px rgb(var(--mint-rgb) / 0.533);
}

/* Each layout's sizes are in ems of its placemat's font, so they keep step with the canvas. */
.caption {
  position: absolute;
  inset: 3.55em 0.3em 0 11.3em;
  display: grid;
  grid-template: 1.15em 3.9em 1fr / minmax(0, 1fr);
  text-align: center;
  white-space: nowrap;
}

.favorite { font-size: 0.9em }
.forecast { display: flex; flex-direction: column; justify-content: center; align-items: center; gap: 0.05em }

.outlook, .promise {
  padding-inline: 0.5em;
  border-radius: 0.8em;
  line-height: 1.25;
}

.outlook { font-size: max(11px, 0.9em) }

.promise { background: var(--gold); box-shadow: inset 0 0 0 1px var(--ink); font-size: max(9px, 0.9em) }
.offered .outlook { background: var(--cloth); color: var(--cream) }

kbd { position: absolute; top: 0.6em; right: 0.6em; background: #fff6; color: inherit; font-size: 0.7em }

@media (hover: none), (height < 520px) {
  kbd { display: none }
}

.sum {
  position: absolute;
  left: calc(115 * var(--unit));
  top: calc(114 * var(--unit));
  translate: -50% -50%;
  display: grid;
  color: #fffd;
  line-height: 0.95;
  text-align: center;
}

.sum small { color: inherit; font-size: 0.62em; line-height: inherit }

.receipt {
  position: absolute;
  left: calc((var(--left) - 8) * var(--unit));
  top: calc((var(--top) + 114) * var(--unit));
  translate: -100% -50%;
  width: calc(186 * var(--unit));
  padding: 0.4em 0.7em 0.6em;
  border: 1px solid #fff3dc44;
  border-radius: 0.8em;
  background: #0a1f24;
  font-size: calc(16 * var(--unit));
  line-height: 1.15;
  text-align: center;
  white-space: nowrap;
  pointer-events: none;
  animation: pop 300ms cubic-bezier(0.3, 1.6, 0.6, 1);
}

.receipt strong { font-size: 2.4em }
.receipt ul { margin: 0; padding: 0 }
.receipt li { display: flex; justify-content: space-between; margin: 0; color: #ff9ecb }
.receipt li:nth-child(2) { color: #7fd8ff }
.receipt li:nth-child(3) { color: #c3f25f }
.receipt li.earned { color: var(--gold) }

@keyframes pop {
  from { scale: 0.6 }
}

/* The longest receipt has six lines, which have to fit in a placemat's height. */
:global(.panorama) .receipt {
  display: flex;
  flex-wrap: wrap;
  justify-content: space-around;
  align-items: baseline;
  width: calc(390 * var(--unit));
  padding-block: 0.1em 0.25em;
  font-size: calc(33 * var(--unit));
}

:global(.panorama) .receipt strong { font-size: 1.5em }
:global(.panorama) .receipt ul { width: 100% }
:global(.panorama) .seat { font-size: calc(36 * var(--unit)) }
:global(.panorama) .sum { font-size: 0.85em }
:global(.panorama) .caption { inset: 0.3em 0.3em 0 6.2em; grid-template: 4.2em 1fr / 5.9em minmax(0, 1fr) }
:global(.panorama) .favorite { align-self: end; font-size: clamp(0.8em, 11px, 0.88em) }
:global(.panorama) .forecast { grid-column: span 2; flex-direction: row; gap: 0.3em }

:global(.portrait) .receipt {
  left: calc(var(--left) * var(--unit));
  top: calc((var(--top) - 8) * var(--unit));
  translate: 0 -100%;
  width: calc(230 * var(--unit));
  font-size: calc(21 * var(--unit));
}

/* Any taller, and the longest would reach into the pot. */
:global(.portrait) .receipt strong { font-size: 1.9em }

:global(.portrait) .seat { font-size: calc(25 * var(--unit)) }
:global(.portrait) .caption { inset: 9.1em 0.25em 0; grid-template-rows: 2.4em 3.45em 1fr }
:global(.portrait) .favorite { place-self: center end; font-size: 0.82em }
:global(.portrait) :is(.outlook, .promise) { font-size: max(11px, 0.82em); line-height: 1.15 }
:global(.portrait) kbd { display: none }

/* A small placemat has room for only one legible line under the slip, so the other goes above it. */
@container (width < 760px) or (height < 430px) {
  :global(.landscape) .promise { position: absolute; top: -0.2em; right: 0 }
}

@container (width < 370px) or (height < 660px) {
  :global(.portrait) .promise { position: absolute; top: 0.6em; right: 0 }
}
