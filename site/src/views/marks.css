.guide { stroke: var(--muted-foreground); stroke-dasharray: 2 5 }
.fitted { stroke: var(--measure); stroke-width: 3.5 }
.tangent { stroke-width: 1.5; stroke-dasharray: 5 5 }
.mark { position: absolute; z-index: 1; pointer-events: none }
.mark::before { content: ""; position: absolute; width: 11px; height: 11px; border: 2px solid var(--card); border-radius: 50%; background: var(--measure); box-sizing: content-box; translate: -50% -50% }
.mark span { position: absolute; top: 0.65rem; padding: 0 0.4rem; border: 1px solid color-mix(in oklab, var(--measure) 35%, transparent); border-radius: 4px; background: color-mix(in oklab, var(--card) 90%, transparent); color: var(--measure); font-size: 0.78rem; font-weight: 600; white-space: nowrap }
.mark.above span { top: auto; bottom: 0.65rem }
.arrival { position: absolute; width: 9px; height: 9px; border: 2px solid currentColor; border-radius: 50%; background: var(--card); translate: -50% -50%; pointer-events: none }
