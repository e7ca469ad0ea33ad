.stage {
  position: relative;
  overflow: hidden;
  cursor: crosshair;
  touch-action: none;
  user-select: none;
}

canvas {
  position: absolute;
  inset: 0;
  width: 100%;
  height: 100%;
  pointer-events: none;
}

#flash {
  opacity: calc(0.1 + 0.9 * var(--flash));
  mask-image: radial-gradient(
    ellipse max(48vw, 20rem) 130% at var(--root) 15%,
    #000,
    #0009 35%,
    #0002
  );
}

@media (prefers-reduced-motion: reduce) {
  #flash {
    display: none;
  }
}

h1 {
  position: absolute;
  top: 1.1rem;
  left: 1.5rem;
  margin: 0;
  font-size: clamp(1.3rem, 2.4vw, 1.9rem);
  font-style: italic;
  font-weight: 400;
  pointer-events: none;
}

/* On a phone the title reaches past the middle, so under a low sky it moves up, above the bolt. */
@media (width < 30rem) {
  h1 {
    top: clamp(0.2rem, 16% - 2.6rem, 1.1rem);
  }
}

.shore {
  position: absolute;
  inset: 0;
  cursor: ew-resize;
}

#halo {
  filter: blur(7px) brightness(1.5) saturate(1.4) drop-shadow(0 0 14px #8f86ff);
}

.drawing #bolt,
.drawing #halo {
  opacity: 0.2;
}

.caption {
  position: absolute;
  inset: auto 1rem 0.6rem;
  /* The reflection is left out behind this box, so it's no wider than it has to be. */
  width: fit-content;
  margin: 0 auto;
  font-size: clamp(0.9rem, 1.4vw, 1.05rem);
  line-height: 1.25;
  text-align: center;
  text-shadow: 0 1px 6px var(--night);
  text-wrap: balance;
  pointer-events: none;
}
