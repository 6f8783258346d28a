form { display: grid; gap: 0.8rem; max-width: none }
h2 { margin: 0 }
footer { display: flex; gap: 0.5rem; justify-content: end }
.remove { margin-inline-end: auto }

.field { display: grid; gap: 0.3rem; align-content: start }
.field input { min-width: 0 }
small { margin: 0; color: var(--muted-foreground) }
small.danger { color: var(--destructive); font-weight: 600 }
small.doubt { color: inherit; font-weight: 600; overflow-wrap: anywhere }
small:empty { display: none }
