.lines { display: grid; padding-block: 0.3rem; white-space: normal; overflow-wrap: anywhere }
.lines a { font-weight: 600; text-decoration: none }
.lines small { color: var(--muted-foreground); font-weight: 400 }
.note { display: block; max-width: 22rem; white-space: normal; overflow-wrap: anywhere }
