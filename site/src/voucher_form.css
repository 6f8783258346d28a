.segmented { display: flex; width: 100% }
.segmented button { flex: 1; min-width: 0; padding-inline: 0.25rem }
.explains { margin-top: -0.45rem; color: var(--muted-foreground) }
.picker { display: grid; gap: 0.35rem }
.picker select { width: 100% }
.leave-out { justify-self: start }
.caption { font-size: 0.875rem; font-weight: 500 }

/* On a phone, the stage needs a whole row to be read. */
.pair.minimum { grid-template-columns: repeat(auto-fit, minmax(11rem, 1fr)) }
