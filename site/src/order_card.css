.order { display: flex; flex-wrap: wrap; overflow: hidden }
.chart, .order .receipt { flex: 1 1 20rem; min-width: 0; padding: 1rem 1.1rem }
.chart { display: flex; flex-direction: column; justify-content: space-between }
h3 { margin: 0; font-size: 1.05rem }

.receipt { display: flex; flex-direction: column; gap: 0.35rem; font-size: 0.9rem }
.receipt li { display: grid; grid-template-columns: 1fr auto; column-gap: 1rem }
.name { overflow-wrap: anywhere }
small { display: block; grid-column: 1 / -1; color: var(--muted-foreground); font-size: 0.76rem }

.shipping { padding-bottom: 0.45rem; border-bottom: 1px dashed var(--rule) }
.step > span { color: var(--tone); font-weight: 600 }

.total {
  margin-top: auto;
  padding-top: 0.45rem;
  border-top: 2px solid var(--foreground);
  font-size: 1.05rem;
  font-weight: 700;
}

.credit {
  display: flex;
  flex: 1 1 100%;
  max-width: none;
  gap: 0.6rem;
  align-items: center;
  margin: 0;
  padding: 0.6rem 1.1rem;
  border-top: 1px dashed var(--credit);
  background: color-mix(in srgb, gold 11%, var(--sheet));
  color: var(--credit);
  font-size: 0.9rem;
}
