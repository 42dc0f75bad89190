.stir {
  --size: max(46px, 104 * var(--unit));
  position: absolute;
  top: calc(4 * var(--unit));
  left: calc(4 * var(--unit));
  display: grid;
  place-content: center;
  justify-items: center;
  gap: 0;
  width: var(--size);
  height: var(--size);
  border-radius: 50%;
  background: var(--gold);
  box-shadow: 0 2px 6px #0008;
  color: var(--ink);
  font-size: calc(var(--size) * 0.27);
  font-weight: 700;
  line-height: 1.1;
  cursor: pointer;
  touch-action: none;
}

.stir:hover { background: #ffe08f }
.stir:active { background: var(--cream); box-shadow: none }
.stir:disabled { opacity: 0.45; cursor: default }
