/* On a phone the recommendation comes first, then the grid, and then the rest. */
.workbench { display: grid; gap: 1.25rem; align-items: start }
.details { display: grid; gap: 1.5rem; min-width: 0 }

@media (min-width: 900px) {
  .workbench { grid-template: auto 1fr / minmax(0, 1fr) 23rem; column-gap: 2.5rem }
  .plot { grid-area: 1 / 1 / span 2 }
}

.plot { min-width: 0 }
h1 .muted { font-size: inherit; font-weight: 400 }
