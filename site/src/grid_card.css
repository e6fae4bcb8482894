.grid-card { position: relative; display: grid; grid-template: auto 1fr / 6rem minmax(0, 1fr); gap: 0.8rem 1rem; margin: 0; padding: 1rem }
.grid-card:hover { border-color: var(--primary-text) }
.thumbnail { width: 6rem; height: 6rem }
rect { fill: var(--fill) }
.out-of-reach { stroke: var(--foreground); stroke-opacity: 0.45; stroke-width: 0.6 }

.names { display: grid; align-content: start; gap: 0.15rem; overflow-wrap: anywhere }
h2 { margin: 0; font-size: 1.1rem }
a { color: inherit; text-decoration: none }
a::after { content: ""; position: absolute; inset: 0 }
p { margin: 0 }
small { color: var(--muted-foreground) }

.advice { grid-column: 1 / -1; display: grid; align-content: start; gap: 0.2rem; padding-top: 0.7rem; border-top: 1px solid var(--border) }
.advice p { display: flex; align-items: center; gap: 0.4rem }
.best { color: var(--success); font-size: 1.1rem; font-weight: 650 }
.best :global(svg) { fill: currentColor }
.lead { color: var(--primary-text); font-size: 0.9rem }
