.tips { display: grid; grid-template-columns: repeat(auto-fit, minmax(14rem, 1fr)); gap: 1.5rem 2rem }
h3 { display: flex; align-items: center; gap: 0.5rem; margin-bottom: 0.4rem; color: var(--brass); font-size: 1.1rem }
p { color: var(--muted-foreground) }
