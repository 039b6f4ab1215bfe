.band { fill: color-mix(in oklab, var(--measure) 9%, transparent) }
.edge { stroke: var(--measure); stroke-width: 1.5 }
.best-line { stroke-width: 2.5 }
.readout { display: grid; gap: 0.4rem; margin-top: 0.6rem; padding: 0.6rem 0.8rem; border-radius: var(--radius); background: color-mix(in oklab, var(--measure) 8%, transparent); font-size: 0.9rem }
.ends { display: flex; flex-wrap: wrap; gap: 0.4rem; align-items: center; color: var(--muted-foreground) }
.ends input { width: 5.5rem; height: 1.8rem; min-height: 0; padding-block: 0; text-align: end }

/* The columns don't depend on the figures, so the chart below stays still during a drag. */
dl { display: grid; grid-template-columns: repeat(auto-fit, minmax(min(13.5rem, 100%), 1fr)); gap: 0 1rem; margin: 0 }
dl div { display: flex; gap: 0.5rem; align-items: baseline; white-space: nowrap }
dt { margin: 0; color: var(--muted-foreground); font-size: inherit; font-weight: 400 }
dd { margin: 0; font-weight: 600 }
p { margin: 0 }
