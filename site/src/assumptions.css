footer { margin-top: 2.5rem; padding-top: 1.2rem; border-top: 1px solid var(--rule) }
h2 { margin: 0 0 0.6rem; font-size: 1rem }
ul { display: grid; grid-template-columns: repeat(auto-fit, minmax(min(20rem, 100%), 1fr)); gap: 0.7rem 2rem }
li { margin: 0; color: var(--muted-foreground); font-size: 0.87rem }
b { color: var(--foreground) }
