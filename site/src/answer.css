.ways { display: flex; flex-wrap: wrap; gap: 0.6rem; overflow: visible; border: 0; box-shadow: none }

.ways :global([role="tab"]) {
  display: flex;
  flex: 1 1 0;
  flex-wrap: wrap;
  gap: 0 0.6rem;
  place-content: start space-between;
  align-items: baseline;
  height: auto;
  margin: 0;
  padding: 0.55rem 0.85rem;
  border: 1px solid var(--rule);
  border-radius: 12px;
  box-shadow: none;
  color: var(--foreground);
  text-align: start;
  white-space: normal;
}

.ways :global([role="tab"][aria-selected="true"]) {
  border-color: var(--primary-text);
  background: var(--sheet);
  box-shadow: 0 0 0 1px var(--primary-text);
}

.title { flex: 1 1 45%; font-weight: 700; white-space: nowrap }
.gap, .credit { font-size: 0.8rem; font-weight: 400 }
.gap { flex: 1 1 40%; color: var(--muted-foreground) }
.gap.best { color: var(--gain); font-weight: 700 }
.credit { color: var(--credit) }

.orders { display: grid; grid-template-columns: minmax(0, 1fr); gap: 0.9rem; margin: 0; padding: 0 }
.trade, .second-shipping, .kept-apart { max-width: none; margin: 0; font-size: 0.9rem }
.trade { color: var(--credit) }
.second-shipping { color: var(--muted-foreground) }
.kept-apart { padding-inline-start: 0.7rem; border-inline-start: 3px solid var(--primary-text); overflow-wrap: anywhere }

@media (width < 36rem) {
  .ways :global([role="tab"]) { flex-flow: column nowrap; justify-content: start; padding: 0.5rem 0.6rem }
  .title, .gap { flex: none }
}
