.timeline {
  display: grid;
  grid-template-columns: auto minmax(0, 1fr);
  gap: 0.6rem;
  padding-bottom: 1.1rem;
  color: var(--faint-ink);
  font-size: 0.72rem;
}

.rows {
  display: grid;
  grid-template-rows: 64% 36%;
  place-items: center end;
}

.plot {
  position: relative;
  height: 5.6rem;
  border-bottom: 1px solid #ffffff30;
  cursor: pointer;
  touch-action: pan-y;
  user-select: none;
}

svg {
  display: block;
  width: 100%;
  height: 100%;
}

.silence {
  stroke: #ffffff30;
  vector-effect: non-scaling-stroke;
}

.wave,
.bars {
  fill: url(#by-time);
}

.bars {
  opacity: 0.6;
}

.tick {
  position: absolute;
  top: 100%;
  padding: 0.15rem 0 0 0.2rem;
  border-left: 1px solid #ffffff30;
  line-height: 1.2;
  white-space: nowrap;
}

/* The cursor also shades what's still to come. */
.cursor {
  position: absolute;
  inset: 0;
  border-left: 1.5px solid var(--ink);
  background: #070912a0;
  color: var(--ink);
  white-space: nowrap;
}

.cursor span {
  position: absolute;
  padding-inline: 0.3rem;
}

.cursor .flipped {
  right: 100%;
}

@media (width < 30rem) {
  .timeline {
    grid-template-columns: minmax(0, 1fr);
  }

  .rows {
    display: none;
  }

  .plot {
    height: 4rem;
  }
}
