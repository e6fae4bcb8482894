.off-grid { display: grid; gap: 0.5rem; margin: 0; padding: 0; border: 0 }
.off-grid h2 { display: flex; align-items: center; gap: 0.4rem; margin: 0; font-size: 1.05rem }
.off-grid p { margin: 0; font-size: 0.9rem }
