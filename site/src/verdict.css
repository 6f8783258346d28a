/* The overlapping circles are kawung, one of the oldest batik patterns. */
.verdict {
  --ring: transparent 0 19px, #ffffff12 19.5px 21px, transparent 21.5px;
  display: flex;
  flex-wrap: wrap;
  gap: 1rem 1.5rem;
  align-items: center;
  padding: 1.25rem 1.4rem;
  border-radius: 16px;
  background:
    linear-gradient(100deg, var(--indigo) 25%, transparent),
    radial-gradient(circle, var(--ring)) 0 0 / 42px 42px,
    radial-gradient(circle, var(--ring)) 21px 21px / 42px 42px,
    #343389;
  color: white;
  print-color-adjust: exact;
}

.headline { flex: 100 1 16rem }
p, dd { margin: 0 }
.eyebrow { color: #cfcdf7; font-size: 0.9rem }
.paid { font-size: clamp(2rem, 9vw, 2.9rem); font-weight: 800; letter-spacing: -0.02em; line-height: 1.15 }

dl { display: flex; flex: 1 1 auto; flex-wrap: wrap; gap: 0.6rem; margin: 0 }
dl > div { flex: 1 1 auto; padding: 0.7rem 0.85rem; border-radius: 12px; font-size: 0.8rem }
dt { display: flex; gap: 0.35rem; align-items: center; color: inherit; font-weight: 600 }
dd.amount { font-size: 1.35rem; font-weight: 800 }

.now { background: #d9f7e5; color: #0b5230 }
.later { border: 1.5px dashed #eec45a; background: var(--indigo); color: #f6d988 }
