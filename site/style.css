@import "stet/look";

/* Layout-dye blue on machine gray. Green, amber and red are kept for ratings. */
@palette { color: #27509b; gray: cool }

:root { --font-size: 15px; --radius: 6px }

.is-clean { --fill: light-dark(#bfe6cb, #1f4a32); --ink: light-dark(#14532d, #b5ebc8) }
.is-rough { --fill: light-dark(#fbd36b, #c9962a); --ink: light-dark(#5c3a00, #291a00) }
.is-damaging { --fill: light-dark(#c9352d, #b93730); --ink: #fff }
.is-untried { --fill: var(--secondary); --ink: var(--muted-foreground) }
.has-room { --fill: light-dark(#7cc998, #2c7049); --ink: light-dark(#0b3b1e, #e3fbec) }
.is-recommended { --fill: light-dark(#14603a, #6fdc9b); --ink: light-dark(#fff, #062b14) }
.is-recommended svg { fill: currentColor }
.is-lead { --fill: var(--secondary); --ink: color-mix(in srgb, var(--primary-text) 75%, transparent); border: 1px dashed var(--ink) }
.is-next { --fill: light-dark(#d5e3ff, #233a66); --ink: var(--primary-text); border: 2px dashed var(--ink) }
.verdict { background: var(--fill); color: var(--ink) }

main { print-color-adjust: exact }
h1, .notes { overflow-wrap: anywhere }
.notes { white-space: pre-line }
.logo { width: 1.5rem; height: 1.5rem; flex: none }
.account-link { display: flex; align-items: center; gap: 0.5rem; color: inherit; text-decoration: none }

.sign-in { width: 100%; max-width: 24rem; margin-inline: auto }
.signed-out { visibility: hidden }
.sign-in-again { width: 26rem; border: 0; background: none; box-shadow: none }
.sign-in-again[open] { display: grid; gap: 1rem }
.sign-in-again > .row { order: -1 }
.sign-in-again::backdrop { background: var(--background) }
.sign-in { margin-top: 8vh }
.sign-in .logo { width: 3rem; height: 3rem; margin-bottom: 0.75rem }

main.narrow > form.card, main.narrow > form.card input { max-width: none }
main.narrow > form.card > p { max-width: none; margin: 0 }

@media print { .shell > header > .row { display: none } }

/* With Machines in it, a tablet's top bar has no room for the app's name or the person's. */
@media screen and (min-width: 768px) and (max-width: 1100px) {
  .shell > header:has(nav > :nth-child(4)) :is(.brand, .wide-only) { font-size: 0 }
}
