@import "stet/look";

/* Batik indigo on unbleached cotton. */
@palette { color: #3b3a98; gray: warm }

:root {
  --radius: 10px;
  --paper: light-dark(#f8f3ea, #16151d);
  --sheet: light-dark(#fff, #211f2b);
  --rule: light-dark(#e7dfd1, #383546);
  --indigo: #26255f;
  --credit: light-dark(#85600a, #eec45a);
  --gain: light-dark(#12703f, #62d796);
}

html, body { background: var(--paper) }

/* Each kind of voucher has one color, on its ticket, in the chart and on the receipt. */
[data-kind="shop"] { --tone: light-dark(#b9500a, #f9a35c) }
[data-kind="discount"] { --tone: light-dark(#c02564, #f884b1) }
[data-kind="shipping"] { --tone: light-dark(#08786d, #4fd4bf) }
[data-kind="cashback"] { --tone: var(--credit) }

.amount { font-variant-numeric: tabular-nums; white-space: nowrap }

.sheet {
  background: var(--sheet);
  border: 1px solid var(--rule);
  border-radius: 14px;
}

.sheet :is(ul, ol), .bare { list-style: none; margin: 0; padding: 0 }

.panel { display: grid; grid-template-columns: minmax(0, 1fr); gap: 0.55rem }
.panel > header { display: flex; align-items: center; justify-content: space-between }
.panel h2 { margin: 0; font-size: 1.1rem }
.panel h2 small { color: var(--muted-foreground); font-size: 0.85rem; font-weight: 400 }

.hint {
  max-width: none;
  margin: 0;
  padding: 1rem;
  border: 1.5px dashed var(--rule);
  border-radius: 14px;
  color: var(--muted-foreground);
}

.pencil { width: 0.8em; height: 0.8em; margin-inline-start: 0.4em; opacity: 0.4; vertical-align: baseline }
button:hover .pencil { opacity: 1 }

.pair { display: grid; grid-template-columns: repeat(auto-fit, minmax(9rem, 1fr)); gap: 0.8rem; align-items: start }
