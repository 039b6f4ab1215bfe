.heading { display: flex; gap: 0.25rem; align-items: start; margin-bottom: 0.75rem }
.heading hgroup { flex: 1; min-width: 0 }
.heading h2 { margin: 0; font-size: 1.35rem }
.heading p { margin: 0.1rem 0 0; font-size: 0.93rem; overflow-wrap: anywhere }
.story, .inertia-story { font-style: italic }
.figures { display: grid; grid-template-columns: repeat(4, 1fr); gap: 0.75rem 0; margin: 0 0 1rem }
.figures > div { padding-inline: 0.9rem 0.25rem; border-inline-start: 2px solid color-mix(in oklab, var(--measure) 45%, transparent) }
.figures dt, .figures dd { margin: 0; color: var(--muted-foreground); font-size: 0.85rem; font-weight: 400 }
.figures .figure { color: var(--foreground); font-size: 1.5rem; font-weight: 600; letter-spacing: -0.02em; line-height: 1.25 }
.figures .power { margin-top: 0.15rem; color: var(--foreground); font-weight: 600 }
.figures .warning { color: var(--warning) }
.figures select { display: inline-block; width: auto; height: auto; min-height: 0; padding-block: 0; padding-inline-start: 0.4rem; font-size: inherit; line-height: 1.25 }
.alert { margin-bottom: 1rem }
.offer button { font-size: inherit }
.weighting, .offer { margin: 0 0 0.75rem; color: var(--muted-foreground); font-size: 0.85rem; overflow-wrap: anywhere }
.left-out { margin: 0.25rem 0 0; color: var(--muted-foreground); font-size: 0.85rem; text-align: center }

@media (width >= 46rem) {
  .figures:has(.power) { grid-template-columns: 1.35fr 1fr 1fr 1fr }
}

@media (width < 46rem) {
  .figures { grid-template-columns: 1fr 1fr }
  .figures .figure { font-size: 1.2rem }
}
