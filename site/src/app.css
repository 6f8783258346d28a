.page { max-width: 82rem; margin: 0 auto; padding: 1rem clamp(0.75rem, 2.5vw, 2rem) 3rem }

header { display: flex; flex-wrap: wrap; gap: 0.5rem 0.7rem; align-items: center; margin-bottom: 1rem }
hgroup { flex: 1 1 14rem; margin: 0 }
h1 { margin: 0; font-size: 1.4rem; font-weight: 800; line-height: 1.1 }
hgroup p { margin: 0; color: var(--muted-foreground); font-size: 0.9rem }
small { display: block; color: var(--muted-foreground) }

.answer { display: grid; grid-template-columns: minmax(0, 1fr); gap: 0.9rem; align-content: start }

main { display: grid; grid-template-columns: minmax(0, 1fr); gap: 1.75rem; align-items: start }
.inputs { display: grid; grid-template-columns: minmax(0, 1fr); gap: 1.4rem }

@media (width >= 56rem) {
  main { grid-template-columns: minmax(20rem, 24rem) minmax(0, 1fr) }
}
