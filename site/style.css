@import "stet/look";

@palette { color: #f5b83d; gray: cool }

:root {
  --night: #070912;
  --ink: #eceeff;
  --faint-ink: #a3a9cc;
  --lantern: #ffcf70;
  --font-heading: "Iowan Old Style", "Palatino Linotype", Palatino, Georgia, serif;
}

body {
  color-scheme: dark;
  background: var(--night);
}

main {
  display: grid;
  grid-template: minmax(17rem, 1fr) auto / minmax(0, 1fr);
  min-height: 100dvh;
  background: var(--night);
  color: var(--ink);
}

.panel {
  display: grid;
  grid-template-columns: 20rem minmax(0, 1fr);
  gap: 0.7rem 2rem;
  padding: 0.8rem 1.5rem 0.9rem;
  border-top: 1px solid #ffffff14;
}

@media (width < 48rem) {
  .panel {
    grid-template-columns: minmax(0, 1fr);
    padding-inline: 1rem;
  }
}

/* At the bottom, a toast would cover the button that caused it. */
.toasts {
  --toasts-inset: 1rem 1rem auto auto;
}
