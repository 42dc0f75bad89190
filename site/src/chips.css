.chips { display: inline-flex; flex-wrap: wrap; gap: 2px; vertical-align: middle }

.dumpling {
  position: relative;
  width: 28px;
  height: 26px;
  margin-bottom: 4px;
  border: 1px solid #b98b5b;
  border-radius: var(--dumpling-shape);
  background: #fff;
  line-height: 22px;
  text-align: center;
}

small {
  position: absolute;
  left: 50%;
  bottom: -5px;
  translate: -50%;
  padding-inline: 1px;
  border-radius: 5px;
  background: var(--ink);
  color: var(--gold);
  font-size: 6.5px;
  line-height: 9px;
}
