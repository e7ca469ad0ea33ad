.figures {
  display: grid;
  align-content: space-between;
  gap: 0.6rem;
  font-variant-numeric: tabular-nums;
  white-space: nowrap;
}

h2 {
  margin: 0;
  font-family: var(--font-heading);
  font-size: 1.5rem;
  font-style: italic;
  font-weight: 400;
  line-height: 1.2;
}

p,
dt {
  margin: 0;
  color: var(--faint-ink);
  font-size: 0.78rem;
  font-weight: 400;
}

dl {
  display: grid;
  grid-template-columns: repeat(4, 1fr);
  gap: 0.5rem;
  margin: 0;
}

dd {
  margin: 0;
  font-size: 1.05rem;
}

/* On a short screen the buttons need this room more. */
@media (width < 48rem) and (height < 40rem) {
  .figures {
    order: 1;
  }
}
