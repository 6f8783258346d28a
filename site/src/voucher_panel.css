.tickets { display: grid; grid-template-columns: minmax(0, 1fr); gap: 0.5rem }

/* The mask bites a notch out of the top and the bottom, where the stub would be torn off. */
.ticket {
  --stub: 4.1rem;
  --notch: #0000 5px, #000 5.5px;
  display: flex;
  overflow: hidden;
  border: 1px solid var(--rule);
  border-radius: 10px;
  background: var(--sheet);
  mask:
    radial-gradient(circle at var(--stub) 0, var(--notch)) top / 100% 51% no-repeat,
    radial-gradient(circle at var(--stub) 100%, var(--notch)) bottom / 100% 51% no-repeat;
}

.stub {
  display: grid;
  flex: 0 0 var(--stub);
  gap: 0.15rem;
  place-content: center;
  justify-items: center;
  border-inline-end: 2px dotted var(--sheet);
  background: color-mix(in srgb, var(--tone) 13%, var(--sheet));
  color: var(--tone);
  font-size: 0.68rem;
  font-weight: 700;
  text-transform: capitalize;
  transition: background 0.25s, color 0.25s;
}

.stub :global(svg) { width: 1.3rem; height: 1.3rem }
.used .stub { background: var(--tone); color: var(--sheet) }
.off { --tone: var(--muted-foreground); color: var(--muted-foreground) }

.face { display: grid; flex: 1; grid-template-columns: minmax(0, 1fr); min-width: 0 }

.terms {
  display: grid;
  gap: 1px;
  place-content: center stretch;
  min-width: 0;
  padding: 0.5rem 0 0.35rem 0.7rem;
  line-height: 1.3;
  overflow-wrap: anywhere;
  text-align: start;
}

.reward { color: var(--tone); font-size: 0.87rem; font-weight: 600 }
small { color: var(--muted-foreground); font-size: 0.75rem; font-weight: 400 }

.another { justify-self: start; margin: 0 0 0.5rem 0.7rem; font-size: 0.75rem }

.state { display: grid; flex: 0 0 4rem; gap: 0.25rem; place-content: center; justify-items: center }
.used .where { color: var(--foreground); font-weight: 700 }
