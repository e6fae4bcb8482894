.choices { display: grid; grid-template-columns: repeat(3, minmax(0, 1fr)); gap: 0.4rem }
.choice { position: relative; display: flex; flex-direction: column; align-items: center; gap: 0.2rem; padding: 0.6rem 0.3rem; border: 2px solid var(--fill); border-radius: 8px; text-align: center; cursor: pointer }
.choice input { position: absolute; inset: 0; width: 100%; height: 100%; margin: 0; opacity: 0; cursor: pointer }
.choice small { color: inherit; font-size: 0.72rem; line-height: 1.25; font-weight: 400 }
.choice:has(:checked) { border-color: var(--foreground); background: var(--fill); color: var(--ink) }
.choice:has(:focus-visible) { outline: 2px solid var(--ring); outline-offset: 2px }
form { gap: 0.75rem }
form > button { width: 100%; min-height: 2.75rem }
