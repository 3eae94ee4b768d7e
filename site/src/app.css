main, aside, .overview, .details {
  display: grid;
  grid-template-columns: minmax(0, 1fr);
  align-content: start;
  gap: 1rem;
}

aside { grid-template-columns: repeat(auto-fit, minmax(16rem, 1fr)) }

/* On a wide screen the numbers stay in sight, beside whatever they change. */
@media (width >= 66rem) {
  main { grid-template-columns: 19.5rem minmax(0, 1fr); align-items: start }
  .overview, .details { grid-column: 2 }

  aside {
    grid-area: 1 / 1 / span 2;
    position: sticky;
    top: var(--bar-height);
    max-height: calc(100dvh - var(--bar-height) - 0.5rem);
    overflow-y: auto;
    scrollbar-width: thin;
    --card-padding: 1rem;
  }
}

footer {
  max-width: 46rem;
  margin: 1.5rem auto 0;
  color: var(--muted-foreground);
  font-size: 0.8rem;
  text-align: center;
}
