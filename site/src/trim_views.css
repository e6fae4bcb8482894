.trim-bar { display: flex; align-items: center; justify-content: space-between; gap: 0.5rem; margin-bottom: 0.5rem }
.trim-bar button { flex: none }
p { margin: 0; color: var(--muted-foreground); font-size: 0.9rem }
.trouble-count { margin-bottom: 0.5rem; color: var(--foreground); font-weight: 600 }

.left-out { display: grid; gap: 0.5rem; margin: 0; padding: 0; border: 0 }
h2 { display: flex; align-items: center; gap: 0.4rem; margin: 0; font-size: 1.05rem }
ul { margin: 0; padding: 0; list-style: none }
li { display: flex; align-items: center; justify-content: space-between; gap: 0.5rem; margin: 0; padding-block: 0.5rem; border-top: 1px solid var(--border) }
