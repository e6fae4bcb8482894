.panel { display: grid; gap: 0.9rem; margin: 0; padding: 1rem 1.25rem 1.25rem }
.panel > * { margin: 0 }
header { display: flex; align-items: center; justify-content: space-between; margin: 0 }
h2 { margin: 0; outline: 0; font-size: 1.15rem }

.standing { display: grid; gap: 0.4rem; color: var(--muted-foreground); font-size: 0.9rem }
.standing :is(p, ul) { margin: 0 }

/* The heading gets the focus, and on a phone that should scroll the whole form into view. */
@media (max-width: 899px) {
  h2 { scroll-margin-bottom: 24rem }
  .panel:has(:global(select)) h2 { scroll-margin-bottom: 30rem }
}
