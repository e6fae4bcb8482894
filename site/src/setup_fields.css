.preview { margin: 0; overflow-x: auto; color: var(--muted-foreground); font-size: 0.8rem }
.preview table { width: auto; border-collapse: separate; border-spacing: 2px }
.preview :is(th, td) { height: 1.3rem; padding: 0 0.4rem; border: 0; background: none; font-size: inherit; text-align: end }
.preview tbody td { border-radius: 3px; background: var(--secondary) }

/* These are the squares that have all four neighbors. */
.preview tbody tr:not(:first-child, :last-child) td:not(:first-of-type, :last-child) {
  background: color-mix(in srgb, var(--primary) 35%, var(--background));
}
