.tips {
  border-color: color-mix(in srgb, var(--gain) 45%, var(--sheet));
  background: color-mix(in srgb, var(--gain) 7%, var(--sheet));
}

/* The delay keeps a quick search from making the card blink. */
.tips[aria-busy="true"] { opacity: 0.25; transition: opacity 0.2s 0.2s }

.tip { display: flex; flex-wrap: wrap; gap: 0.8rem 2rem; align-items: center; padding: 0.85rem 1.1rem }
.words { display: grid; flex: 100 1 20rem; gap: 0.4rem; min-width: 0; overflow-wrap: anywhere }
h2 { display: flex; gap: 0.4rem; margin: 0; color: var(--gain); font-size: 1.05rem }
h2 :global(svg) { flex: none; margin-top: 0.1em }
p { margin: 0; font-size: 0.9rem }
.condition, .split { font-weight: 600 }
button { height: auto; max-width: 100%; white-space: normal }

.credit {
  display: flex;
  gap: 0.6rem;
  align-items: center;
  justify-self: start;
  padding: 0.35rem 0.7rem;
  border: 1px dashed var(--credit);
  border-radius: var(--radius);
  background: color-mix(in srgb, gold 11%, var(--sheet));
  color: var(--credit);
  font-size: 0.85rem;
}

.credit :global(svg) { flex: none }
.credit small { display: block; color: var(--muted-foreground); font-size: 0.76rem }

/* A frame ties a suggested item's lines to its button, as it ties an order's credit to its receipt. */
.suggestion { min-width: 0 }
.suggestion:has(.credit, .split) { overflow: hidden; border: 1px solid var(--rule); border-radius: var(--radius); background: var(--sheet) }
.suggestion:has(.credit, .split) button { max-width: calc(100% - 1.4rem); margin: 0.5rem 0.7rem }
.suggestion .split { margin: 0 0.7rem 0.5rem; font-size: 0.85rem }
.suggestion .credit { justify-self: stretch; border-width: 1px 0 0; border-radius: 0 }

.scales { display: grid; flex: 1 1 12rem; grid-template-columns: 1fr auto; gap: 0.1rem 0.5rem; margin: 0; font-size: 0.85rem }
dt { color: inherit }
dd { margin: 0; font-weight: 600; text-align: end }
.gauge { grid-column: 1 / -1; min-width: 3px; height: 7px; margin-bottom: 0.2rem; border-radius: 4px }
.costs { background: var(--muted-foreground) }
.unlocks { background: var(--gain) }
.then { font-weight: 700 }

details { margin: 0; padding: 0; border: 0; border-top: 1px solid color-mix(in srgb, var(--gain) 25%, var(--sheet)) }
summary { margin: 0; padding: 0.45rem 1.1rem; font-size: 0.85rem }
