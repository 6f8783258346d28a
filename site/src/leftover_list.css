.leftovers { padding: 1rem 1.1rem }
h3 { margin: 0 0 0.3rem; font-size: 1.05rem }
li { display: flex; flex-wrap: wrap; gap: 0 1rem; padding-top: 0.4rem; font-size: 0.9rem; overflow-wrap: anywhere }
b { flex: 1 0 8rem; max-width: 100%; color: var(--tone) }
span { flex: 100 1 18rem }
