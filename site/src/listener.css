.listener {
  position: absolute;
  width: 48px;
  height: 70px;
  translate: -50% -44px;
  border-radius: 12px;
  cursor: grab;
}

svg {
  position: absolute;
  top: 4px;
  left: 4px;
  width: 40px;
  height: 40px;
  filter: drop-shadow(0 0 9px #ffb83db0);
}

.coat {
  fill: var(--lantern);
}

.limbs {
  fill: none;
  stroke: var(--lantern);
  stroke-width: 2.2;
  stroke-linecap: round;
  stroke-linejoin: round;
}

.lantern {
  fill: #fffbe8;
}

span {
  position: absolute;
  inset: auto 0 0;
  color: var(--lantern);
  font-size: 13px;
  text-align: center;
  white-space: nowrap;
}
