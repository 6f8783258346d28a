.page { max-width: 82rem; margin: 0 auto; padding: 1rem clamp(0.75rem, 2.5vw, 2rem) 3rem }

header { display: flex; flex-wrap: wrap; gap: 0.5rem 0.7rem; align-items: center; margin-bottom: 1rem }
hgroup { flex: 1 1 16rem; margin: 0 }
h1 { margin: 0; font-size: 1.4rem; font-weight: 800; line-height: 1.1 }
hgroup p { margin: 0; color: var(--muted-foreground); font-size: 0.9rem }
.actions { display: flex; flex-wrap: wrap; gap: 0.4rem }
.example { padding-block: 0.3rem; line-height: 1.3 }
.example small { display: block; color: var(--muted-foreground) }

.alert { max-width: none; margin: 0 0 1rem }

.answer { display: grid; grid-template-columns: minmax(0, 1fr); gap: 0.9rem; align-content: start; scroll-margin-top: 0.75rem }

main { display: grid; grid-template-columns: minmax(0, 1fr); gap: 1.75rem; align-items: start }
.inputs { display: flex; flex-direction: column; gap: 1.4rem }

.total-bar {
  position: sticky;
  bottom: 0.6rem;
  display: flex;
  align-items: center;
  justify-content: space-between;
  padding: 0.7rem 1.2rem;
  border-radius: 99px;
  background: #343389;
  box-shadow: 0 4px 18px #0005;
  color: white;
  text-decoration: none;
}

.total-bar span { display: flex; gap: 0.35rem; align-items: center }
.total-bar b { font-size: 1.2rem }

@media (width >= 56rem) {
  main { grid-template-columns: minmax(20rem, 24rem) minmax(0, 1fr) }
  .total-bar { display: none }
}
