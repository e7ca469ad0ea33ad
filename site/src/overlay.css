svg {
  position: absolute;
  inset: 0;
  width: 100%;
  height: 100%;
  fill: none;
  stroke-linecap: round;
  stroke-linejoin: round;
  pointer-events: none;
}

.stroke {
  stroke: #f1edff;
  stroke-width: 3;
  filter: drop-shadow(0 0 6px #8f86ff);
}

.completion {
  stroke: #b9b3ff99;
  stroke-width: 1.5;
  stroke-dasharray: 2 7;
}
