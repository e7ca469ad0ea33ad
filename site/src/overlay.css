svg {
  position: absolute;
  inset: 0;
  width: 100%;
  fill: none;
  stroke-linecap: round;
  stroke-linejoin: round;
  pointer-events: none;
}

.rings {
  opacity: 0.5;
  transition: opacity 0.3s;
}

.rings.in-use {
  opacity: 1;
}

.rings circle {
  stroke: #aab4ff30;
}

.rings text {
  fill: var(--ink);
  font-size: 11px;
  text-anchor: middle;
}

.stroke {
  stroke: #f1edff;
  stroke-width: 3;
  filter: drop-shadow(0 0 6px #8f86ff);
}

.completion {
  stroke: #b9b3ff99;
  stroke-width: 1.5;
  stroke-dasharray: 2 7;
}

.bud {
  fill: #f1edff40;
  stroke: #f1edff;
  stroke-width: 2;
}

.removal {
  stroke: #ff4d4d;
  stroke-width: 9;
  opacity: 0.55;
}

.nearest {
  stroke: var(--lantern);
  animation: appear 0.7s ease-in;
}

@keyframes appear {
  from {
    opacity: 0;
  }
}

.nearest line {
  stroke-dasharray: 1 6;
}

.nearest text,
.count {
  fill: var(--lantern);
  stroke: #0b0f22b0;
  stroke-width: 4;
  paint-order: stroke;
  font-size: 14px;
  text-anchor: middle;
}

.count {
  font: italic 46px var(--font-heading);
  animation: count 1s ease-in both;
}

@keyframes count {
  to {
    opacity: 0.6;
    translate: 0 -6px;
  }
}

.front {
  stroke: #ffffff59;
  stroke-width: 1.5;
}

.invitation {
  stroke: #d9d5ff;
  stroke-width: 2;
}

.invitation path {
  stroke-dasharray: 1 2;
  opacity: 0.55;
  animation: invite 3s ease-in-out infinite;
}

.invitation text {
  fill: var(--ink);
  stroke: none;
  font: italic 17px var(--font-heading);
}

/* At its full size, it would reach the opening bolt. */
@media (width < 24rem) {
  .invitation text {
    font-size: 14px;
  }
}

@keyframes invite {
  from {
    stroke-dashoffset: 1;
  }

  60% {
    stroke-dashoffset: 0;
    opacity: 0.55;
  }

  to {
    opacity: 0;
  }
}

@media (prefers-reduced-motion: reduce) {
  .invitation path,
  .count {
    animation: none;
  }
}
