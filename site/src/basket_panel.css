.heading, .item { display: flex; gap: 0.5rem; align-items: center; padding: 0.35rem 0.6rem 0.35rem 0.85rem }
.heading { padding-block: 0.5rem; color: var(--primary-text) }
.item { border-top: 1px solid var(--rule) }
.item.spare { color: var(--muted-foreground) }

.about { flex: 1; min-width: 0; line-height: 1.3; overflow-wrap: anywhere; text-align: start }
.about small { display: block; color: var(--muted-foreground); font-weight: 400 }

.stepper { display: flex; align-items: center; border: 1px solid var(--rule); border-radius: 99px }
.stepper button { border-radius: 99px }
.stepper .amount { min-width: 1.4rem; font-weight: 600; text-align: center }
