svg {
  position: absolute;
  inset: 0;
  width: 100%;
  fill: none;
  stroke-linecap: round;
  stroke-linejoin: round;
  pointer-events: none;
}

.rings {
  opacity: 0.5;
  transition: opacity 0.3s;
}

.rings.in-use {
  opacity: 1;
}

.rings circle {
  stroke: #aab4ff30;
}

.rings text {
  fill: var(--ink);
  font-size: 11px;
  text-anchor: middle;
}

.stroke {
  stroke: #f1edff;
  stroke-width: 3;
  filter: drop-shadow(0 0 6px #8f86ff);
}

.completion {
  stroke: #b9b3ff99;
  stroke-width: 1.5;
  stroke-dasharray: 2 7;
}
