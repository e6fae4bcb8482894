.matrix { margin: 0; min-width: 0 }
.axis-title { max-width: none; margin: 0; color: var(--muted-foreground); font-size: 0.85rem; font-weight: 500 }
.axis-title.speeds { text-align: end }

/* The hint has no height unless the grid is wider than its box. */
.above { container-type: inline-size; display: flex; justify-content: space-between; gap: 0.5rem }
.more-columns { max-height: calc((var(--least-width) - 100cqw) * 100); margin: 0; overflow: hidden; color: var(--primary-text); font-size: 0.85rem; font-weight: 600 }

/* Only the body scrolls, so that the speeds can stick to the foot of the window. Inside a box that
   scrolls, they could only stick to that. */
table, tbody, tfoot { display: block }
table { --gap: 3px; margin: 0; overflow: visible }
tbody { overflow-x: auto; padding-top: 6px; scroll-padding-inline-start: 3rem; isolation: isolate }
tfoot { position: sticky; bottom: 0; overflow: hidden; background: var(--background) }
.is-locked :is(tbody, tfoot) { overflow: clip }
tr { display: flex; min-width: var(--least-width); padding: 0 3px var(--gap) 0 }
tr > :not(:first-child) { flex: 1; min-width: 0; margin-inline-start: var(--gap) }
tr, tr:hover { background: none }
th, td { height: auto; padding: 0; border: 0; background: none }
th { color: var(--foreground); font-size: 0.85rem; font-weight: 600; font-variant-numeric: tabular-nums; text-align: center }
tr > :first-child { position: sticky; left: 0; z-index: 2; display: grid; align-items: center; width: 2.75rem; padding-inline-end: 0.4rem; background: var(--background); text-align: end }
tfoot th { padding-block: 0.25rem 3px }

/* A last label that spilled over would let the labels scroll further than the squares. */
tfoot tr { overflow-x: clip }

.square, .swatch { display: grid; place-items: center; border-radius: 5px; background: var(--fill); color: var(--ink) }
.square { position: relative; width: 100%; height: 3.25rem; padding: 0; scroll-margin-bottom: 2rem; cursor: pointer }
.square :global(svg) { width: 1.3rem; height: 1.3rem; stroke-width: 2.5 }
.tall .square { height: 2.35rem }
.broad th { font-size: 0.7rem }
.square:hover { filter: brightness(0.94) }
.square[aria-pressed=true] { border: 3px solid var(--foreground); box-shadow: inset 0 0 0 2px var(--background) }

/* The hatching goes over a square's color, which stays the whole shop's. */
.out-of-reach { background-image: repeating-linear-gradient(135deg, transparent 0 6px, color-mix(in srgb, var(--ink) 35%, transparent) 6px 7.5px) }

.count { position: absolute; right: 0.3rem; bottom: 0.15rem; font-size: 0.7rem; font-weight: 600 }

figcaption { display: flex; max-width: none; flex-wrap: wrap; gap: 0.5rem 1rem; margin-top: 1rem; color: var(--muted-foreground); font-size: 0.85rem }
figcaption > span { display: flex; align-items: center; gap: 0.4rem }
figcaption p { flex-basis: 100%; margin: 0 }
.swatch { width: 1.4rem; height: 1.4rem }
.swatch :global(svg) { width: 0.9rem; height: 0.9rem; stroke-width: 2.5 }

/* At these widths the look puts the nav along the bottom. */
@media screen and (width < 48rem) { tfoot { bottom: 3.5rem } }

@media screen and (max-width: 600px) {
  table { --gap: 2px }
  th { font-size: 0.68rem }
  tr > :first-child { width: 2.1rem }
  .square { height: 2.6rem }
  .count { right: 0.15rem; bottom: 0 }
}
