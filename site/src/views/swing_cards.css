.modes { display: grid; grid-template-columns: minmax(0, 1fr) auto; gap: 0 1rem; align-items: start }
.mode { display: grid; grid-column: 1 / -1; grid-template-columns: minmax(0, 3fr) minmax(0, 2fr); gap: 0.25rem 2rem; padding-block: 0.9rem; border-top: 1px solid var(--border) }
.mode:last-child { padding-bottom: 0 }
.mode header { display: flex; flex-wrap: wrap; grid-column: 1 / -1; gap: 0.25rem 0.75rem; align-items: center; justify-content: start }
.mode h3 { margin: 0; font-size: 1.15rem }
.mode h3 small { margin-inline-start: 0.5rem; color: var(--muted-foreground); font-weight: 400 }
.mode header strong { margin-inline-start: 0.5rem; font-size: 1.15rem; font-weight: 600 }
.range { color: var(--muted-foreground) }
.fit, .shape { display: grid; grid-row: span 2; grid-template-columns: minmax(0, 1fr); grid-template-rows: subgrid }
.mode p { margin: 0 0 0.4rem; font-size: 0.93rem; overflow-wrap: anywhere }

@media (width < 46rem) {
  .modes, .mode { grid-template-columns: minmax(0, 1fr) }
  .set-swinging { justify-self: start; margin-bottom: 0.75rem }
}
