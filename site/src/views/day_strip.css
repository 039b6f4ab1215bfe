.day { margin-top: 0.75rem; padding-inline: 1rem }
.pins { position: relative; height: 1.9rem }
.pins button { position: absolute; top: 0; width: auto; translate: -50% }
.strip { position: relative; height: 3.5rem; border-bottom: 1px solid var(--border); cursor: ew-resize; touch-action: pan-y; user-select: none }
.line { color: light-dark(#64748b, #8b9bb4) }

/* A minute is far less than a pixel of a day, so the outline is what keeps this in sight. */
.window { position: absolute; top: 0; bottom: 0; background: color-mix(in oklab, var(--measure) 12%, transparent); outline: 1.5px solid var(--measure); outline-offset: 3px; border-radius: 1px; pointer-events: none }
