.slip {
  container-type: size;
  display: grid;
  grid-template: minmax(0, 1fr) auto / repeat(3, 1fr);
  gap: 0 0.15em;
  padding: 0.2em 0.25em 0.05em;
  border-radius: 0.5em;
  background: var(--cloth);
  color: var(--cream);
}

.wanted {
  position: relative;
  display: grid;
  place-items: center;
  place-self: center;
  width: 30cqw;
  height: 62cqh;
  border-radius: var(--dumpling-shape);
  background: #fff;
  font-size: 48cqh;
  line-height: 1;
}

.found { background: var(--pale-mint) }

.tick {
  position: absolute;
  top: -14%;
  right: -10%;
  width: 0.6em;
  height: 0.6em;
  padding: 0.06em;
  border-radius: 50%;
  background: var(--green);
  box-shadow: 0 0 0 1px #fff;
  color: #fff;
  stroke-width: 4;
}

.clock {
  grid-column: span 3;
  display: flex;
  justify-content: space-between;
  align-items: center;
  gap: 0.3em;
  padding-inline: 0.15em;
  font-size: 0.9em;
  font-variant-numeric: tabular-nums;
}

.gauge {
  flex: 1;
  height: 0.4em;
  border-radius: 0.2em;
  background: linear-gradient(to right, var(--gold) calc(var(--share) * 100%), #fff3 0);
}

.urgent { background: var(--warning-red); color: #fff }

@media (prefers-reduced-motion: no-preference) {
  .urgent { animation: shake 1s 5 }
}

@keyframes shake {
  10%, 30% { rotate: -2deg }
  20% { rotate: 2deg }
  40% { rotate: 0deg }
}
