.lines { display: grid; gap: 0.35rem; margin: 0; padding: 0; outline: none }
.lines li { display: grid; grid-template-columns: auto minmax(0, 1fr) 7.5rem 3rem auto; align-items: center; gap: 0.3rem 0.5rem; margin: 0 }
.lines input { width: 100%; min-width: 0; text-align: end }
.lines :global(.field-error) { grid-column: 1 / -1; order: 1 }
.name { overflow-wrap: anywhere }

/* On a phone, the name has a line to itself. */
@media (max-width: 480px) {
  .lines li { grid-template-columns: auto minmax(0, 1fr) 3.5rem auto; row-gap: 0.1rem }
  .name { grid-area: 1 / 2 / 2 / -1 }
  .lines :global(.part-picture) { grid-row: 1 / 3; align-self: end }
}
