.leads { display: grid; gap: 0.5rem; justify-items: start; margin: 0; padding: 0; border: 0 }
h2 { display: flex; align-items: center; gap: 0.4rem; margin: 0; font-size: 1.05rem }
h2 :global(svg) { color: var(--primary-text) }
ol { width: 100%; margin: 0; padding: 0; list-style: none }
li { display: grid; gap: 0.3rem; margin: 0; padding-block: 0.7rem; border-top: 1px solid var(--border) }
h3 { display: flex; align-items: center; justify-content: space-between; gap: 0.5rem; margin: 0; font-size: 1rem }
p { margin: 0; color: var(--muted-foreground); font-size: 0.9rem }
.tries { display: flex; flex-wrap: wrap; gap: 0.3rem }
.tries button { border: 1px dashed var(--primary-text); box-shadow: none; color: var(--primary-text) }
.tries span { display: flex }
