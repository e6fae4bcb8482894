.matrix { margin: 0; min-width: 0 }
.scroller { overflow-x: auto; padding: 3px }
.axis-title { max-width: none; margin: 0; color: var(--muted-foreground); font-size: 0.85rem; font-weight: 500 }
.axis-title.speeds { text-align: end }

table { width: 100%; table-layout: fixed; border-collapse: separate; border-spacing: 3px }
tr, tr:hover { background: none }
th, td { height: auto; padding: 0; border: 0; background: none; vertical-align: middle }
th { color: var(--foreground); font-size: 0.85rem; font-weight: 600; font-variant-numeric: tabular-nums; text-align: center }
tr > :first-child { position: sticky; left: -3px; z-index: 2; width: 2.75rem; padding-inline-end: 0.4rem; background: var(--background); text-align: end }
tfoot th { padding-top: 0.25rem }

.square, .swatch { display: grid; place-items: center; border-radius: 5px; background: var(--fill); color: var(--ink) }
.square { position: relative; width: 100%; height: 3.25rem; padding: 0; cursor: pointer }
.square :global(svg) { width: 1.3rem; height: 1.3rem; stroke-width: 2.5 }
.tall .square { height: 2.35rem }
.broad th { font-size: 0.7rem }
.square:hover { filter: brightness(0.94) }
.square[aria-pressed=true] { border: 3px solid var(--foreground); box-shadow: inset 0 0 0 2px var(--background) }

/* The hatching goes over a square's color, which stays the whole shop's. */
.out-of-reach { background-image: repeating-linear-gradient(135deg, transparent 0 6px, color-mix(in srgb, var(--ink) 35%, transparent) 6px 7.5px) }

.count { position: absolute; right: 0.3rem; bottom: 0.15rem; font-size: 0.7rem; font-weight: 600 }

figcaption { display: flex; max-width: none; flex-wrap: wrap; gap: 0.5rem 1rem; margin-top: 1rem; color: var(--muted-foreground); font-size: 0.85rem }
figcaption > span { display: flex; align-items: center; gap: 0.4rem }
figcaption p { flex-basis: 100%; margin: 0 }
.swatch { width: 1.4rem; height: 1.4rem }
.swatch :global(svg) { width: 0.9rem; height: 0.9rem; stroke-width: 2.5 }

@media screen and (max-width: 600px) {
  table { border-spacing: 2px }
  th { font-size: 0.68rem }
  tr > :first-child { width: 2.1rem }
  .square { height: 2.6rem }
  .count { right: 0.15rem; bottom: 0 }
}
