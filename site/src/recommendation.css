.recommendation { display: grid; gap: 0.35rem; margin: 0; padding: 1.1rem 1.25rem; border: 0; border-radius: 10px; background: var(--secondary) }
.recommendation.is-found { background: #14603a; color: #fff }
h2 { display: flex; align-items: center; gap: 0.4rem; margin: 0; font-size: 1rem }
.is-found h2 :global(svg) { fill: currentColor }
p { margin: 0; font-size: 0.9rem }
.figures { font-size: 1rem; line-height: 1.2 }
strong { font-size: 2.1rem; font-variant-numeric: tabular-nums; letter-spacing: -0.02em }
