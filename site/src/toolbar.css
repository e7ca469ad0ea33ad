.toolbar {
  grid-column: 1 / -1;
  display: flex;
  flex-wrap: wrap;
  align-items: center;
  gap: 0.6rem 1.5rem;
}

.primary {
  min-width: 7rem;
}

.shapes {
  display: flex;
  align-items: center;
  gap: 0.4rem;
  white-space: nowrap;
}

.shapes span {
  margin-inline-end: 0.2rem;
  color: var(--faint-ink);
}

.forks {
  display: flex;
  align-items: center;
  align-self: stretch;
  gap: 0.5rem;
  min-height: 2rem;
}

.volume {
  display: flex;
  align-items: center;
  gap: 0.5rem;
  margin-inline-start: auto;
  color: var(--faint-ink);
}

.volume input {
  width: 6rem;
}

.shapes button {
  border-color: transparent;
  background: #a3a9ff1f;
}

.shapes button:hover {
  background: #a3a9ff38;
}

.sharing {
  display: flex;
}

/* The buttons keep their words for screen readers. */
@media (width < 72rem) {
  .toolbar {
    column-gap: 0.75rem;
  }

  .sharing span {
    position: absolute;
    width: 1px;
    overflow: hidden;
    clip-path: inset(50%);
  }
}

@media (width < 58rem) {
  .primary {
    min-width: 6rem;
  }

  .volume input {
    width: 4.5rem;
  }

  .shapes span {
    display: none;
  }
}

@media (width < 48rem) {
  .toolbar {
    column-gap: 0.25rem;
  }

  .shapes {
    order: 1;
    width: 100%;
  }

  .shapes button {
    flex: auto;
    padding-inline: 0.4rem;
  }

  .forks {
    margin-inline-start: 0.5rem;
  }
}

/* On a phone the switch has its word below it, since another row would come out of the sky. */
@media (22.5rem <= width < 27rem) {
  .forks {
    flex-direction: column;
    justify-content: center;
    gap: 0.1rem;
    margin-inline-start: 0.25rem;
    font-size: 0.75rem;
    line-height: 1;
  }
}

/* With no room even for that, it comes last, so that it pushes no button out of sight. */
@media (width < 22.5rem) {
  .forks {
    order: 2;
    margin-inline-start: 0;
  }
}

/* A touch screen's larger buttons wouldn't fit across the narrowest phones. */
@media (width < 23rem) {
  .shapes button {
    font-size: 0.875rem;
  }

  .volume input {
    width: 3.75rem;
  }
}

/* Where there's no room for the timeline too, the buttons come straight after the sky. */
@media (height < 29rem), (width < 48rem) and (height < 34rem) {
  .toolbar {
    order: -1;
  }
}

/* A phone on its side may only have room for one row. */
@media (width >= 30rem) and (height < 29rem) {
  .shapes {
    order: 0;
    width: auto;
  }
}
