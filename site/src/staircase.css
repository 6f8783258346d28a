.staircase {
  display: grid;
  grid-auto-flow: column;
  grid-auto-columns: minmax(min-content, 1fr);
  overflow-x: auto;
  font-size: 0.8rem;
  text-align: center;
}

@media (width < 36rem) {
  .staircase.crowded { font-size: 0.68rem }
}

.plot {
  display: flex;
  flex-direction: column;
  justify-content: end;
  box-sizing: content-box;
  height: 9.5rem;
  padding: 1.4rem 3px 0;
  border-bottom: 2px solid var(--foreground);
}

.bar, .cut { flex: none; transition: height 0.35s ease }
.bar { background: color-mix(in srgb, var(--primary-text) 17%, var(--sheet)) }
.start .bar, .finish .bar { border-radius: 5px 5px 0 0 }
.start .bar { background: color-mix(in srgb, var(--primary-text) 42%, var(--sheet)) }
.finish .bar { background: light-dark(var(--primary), var(--primary-text)) }

.cut {
  position: relative;
  min-height: 2px;
  border-radius: 5px 5px 0 0;
  background: repeating-linear-gradient(-45deg, var(--tone) 0 6px, color-mix(in srgb, var(--tone) 78%, white) 6px 9px);
  transform-origin: top;
  animation: drop 0.5s ease backwards;
}

.cut span { position: absolute; inset: auto -3px 100%; color: var(--tone); font-weight: 700 }

b { display: block; padding: 0.35rem 3px 0 }
.name { display: block; padding: 0 2px; color: var(--muted-foreground); line-height: 1.2; overflow-wrap: anywhere }
.finish b { color: var(--primary-text) }

@keyframes drop { from { transform: scaleY(0); opacity: 0 } }

@media (prefers-reduced-motion: reduce) {
  .bar, .cut { transition: none; animation: none }
}
