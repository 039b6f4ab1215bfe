figure { margin: 0; padding-inline-start: 2.2rem }
.plot { position: relative; height: 8rem }
.seen { color: light-dark(#b4bcc8, #5b6675); stroke-width: 4 }
.model { color: var(--measure); stroke-width: 1.3 }
.grades { display: flex; height: 0.7rem; margin-top: 0.3rem }
.grades i { flex: none; border-inline: 1px solid var(--card); border-radius: 3px }
.good { background: light-dark(#2f9e6b, #45b583) }
.poor { background: repeating-linear-gradient(135deg, #e08a1e 0 3px, #e08a1e44 3px 5px) }
.faint { background: var(--accent) }
figcaption { display: flex; flex-wrap: wrap; gap: 0 0.9rem; margin: 0.2rem 0 0; color: var(--muted-foreground); font-size: 0.75rem }
figcaption span { display: inline-flex; gap: 0.3rem; align-items: center }
figcaption i { width: 0.9rem; height: 0.55rem; border-radius: 2px }
figcaption b { width: 0.9rem; height: 4px; background: currentColor }
figcaption b.model { height: 1.5px }

.parts { display: grid; grid-template-columns: fit-content(40%) 1fr auto; gap: 0 0.6rem; align-content: start; margin: 0; padding: 0; font-size: 0.85rem; list-style: none }
.parts li { display: grid; grid-column: 1 / -1; grid-template-columns: subgrid; align-items: center; height: 1.45rem; margin: 0 }
.parts li > :global(*) { overflow: hidden }
.still { color: var(--muted-foreground) }
.height { color: var(--muted-foreground); text-align: end }
.beam { position: relative; height: 100%; background: linear-gradient(var(--muted-foreground), var(--muted-foreground)) 50% / 1px 100% no-repeat }
.beam i { position: absolute; top: 22%; bottom: 22%; left: 50%; border-radius: 0 3px 3px 0; background: currentColor; scale: var(--facing) 1; transform-origin: left }

/* Half a period goes from crest to trough, and this easing is half a cosine. */
.moving .beam i { animation: swing calc(var(--period) / 2) cubic-bezier(0.37, 0, 0.63, 1) calc((var(--lag) - 1) * var(--period)) infinite alternate }

@keyframes swing {
  from { scale: 1 1 }
  to { scale: -1 1 }
}
