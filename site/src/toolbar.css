.toolbar {
  grid-column: 1 / -1;
  display: flex;
  flex-wrap: wrap;
  align-items: center;
  gap: 0.6rem 1.5rem;
}

.primary {
  min-width: 7rem;
}

.shapes {
  display: flex;
  align-items: center;
  gap: 0.4rem;
  white-space: nowrap;
}

.shapes span {
  margin-inline-end: 0.2rem;
  color: var(--faint-ink);
}

.volume {
  display: flex;
  align-items: center;
  gap: 0.5rem;
  margin-inline-start: auto;
  color: var(--faint-ink);
}

.volume input {
  width: 6rem;
}
