.stage {
  position: relative;
  overflow: hidden;
}

canvas {
  position: absolute;
  inset: 0;
  width: 100%;
  height: 100%;
  pointer-events: none;
}

#flash {
  opacity: 0;
}

h1 {
  position: absolute;
  top: 1.1rem;
  left: 1.5rem;
  margin: 0;
  font-size: clamp(1.3rem, 2.4vw, 1.9rem);
  font-style: italic;
  font-weight: 400;
  pointer-events: none;
}
