.toolbar { display: flex; flex-wrap: wrap; gap: 0.5rem; align-items: center }
.hint { margin-inline-start: 0.5rem; color: var(--muted-foreground); font-size: 0.8rem }
.toolbar .row { --gap: 0.25rem; margin-inline-start: auto }
.toolbar [aria-pressed="true"].ghost { background: color-mix(in oklab, var(--measure) 15%, transparent); color: var(--measure) }

@media (width < 82rem) {
  .hint { display: none }
}

@media (width < 40rem) {
  .segmented { display: grid; grid-template-columns: 1fr 1fr; width: 100%; height: auto }
}

.surface { position: relative; margin: 0.75rem 0.75rem 0 3.1rem; cursor: grab; touch-action: pan-y; user-select: none }
.surface:active { cursor: grabbing }
.surface.measuring { cursor: crosshair }
.panel { position: relative; border-bottom: 1px solid var(--border) }
.frequency { height: clamp(14rem, 100vh - 42.5rem, 28rem) }
.swings { height: clamp(6.5rem, 12vh, 12rem); margin-top: 1.4rem }
.panel h3 { position: absolute; top: 0; right: 0; z-index: 1; margin: 0; padding-inline: 0.4rem 0; background: color-mix(in oklab, var(--card) 80%, transparent); font: 600 0.8rem/1.4 var(--font-sans) }
.swings h3 { top: -1.1rem; white-space: nowrap }
.panel h3 small { margin-inline-start: 0.4rem; color: var(--muted-foreground); font-size: inherit; font-weight: 400 }
.panel p { display: grid; place-items: center; height: 100%; margin: 0; color: var(--muted-foreground); text-align: center }
.common { stroke: var(--foreground); stroke-width: 2.2 }
.faded { opacity: 0.12 }
.cursor { position: absolute; top: 0; bottom: 1.4rem; border-left: 1px solid var(--muted-foreground); pointer-events: none }
.cursor span { position: absolute; top: 100%; z-index: 2; padding: 0.1rem 0.4rem; border-radius: 4px; background: var(--foreground); color: var(--background); font-size: 0.75rem; translate: -50% 0.1rem }
.key { display: flex; flex-wrap: wrap; gap: 0 0.25rem; justify-content: center; margin-top: 0.25rem; font-size: 0.85rem }
.key > * { display: grid; align-content: start; gap: 0; line-height: 1.4; width: auto; padding: 0.2rem 0.45rem; border-radius: 6px; font-size: inherit; text-align: start }
.key button:hover { background: var(--secondary) }
.key [aria-pressed="false"] { opacity: 0.5; text-decoration: line-through }

/* The room for a reading is kept, so that nothing shifts as the pointer comes and goes. */
.key small { min-width: 4rem; height: 1.1rem; padding-inline-start: 1rem; color: var(--muted-foreground); line-height: 1.1rem }
