.history { margin: 0; padding: 0; list-style: none; outline: 0 }
.history li { display: flex; flex-wrap: wrap; align-items: center; justify-content: space-between; gap: 0.25rem; margin: 0; padding-block: 0.65rem; border-top: 1px solid var(--border) }
.history li:last-child { padding-bottom: 0 }
.history :is(p, small) { flex-basis: 100%; margin: 0; overflow-wrap: anywhere }
.history small, .withdrawn { color: var(--muted-foreground) }
.setting { font-weight: 600 }
