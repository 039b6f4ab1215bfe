.arrivals :global(table), .arrivals :global(tr), .arrivals :global(th) { --row-background: var(--card); background: var(--card) }
.place { font-weight: 600 }
.ties { color: var(--muted-foreground) }
.track { position: relative; display: block; width: clamp(9rem, 22vw, 22rem); height: 0.6rem; border-right: 1px solid var(--border); background: linear-gradient(to right, var(--border) 1px, transparent 1px) 0 0 / calc(100% / var(--samples)) 100%, linear-gradient(var(--border), var(--border)) 0 50% / 100% 1px no-repeat }
.track i { position: absolute; top: 50%; width: 0.8rem; height: 0.8rem; border-radius: 50%; background: currentColor; translate: -50% -50% }

@media (width < 46rem) {
  .arrivals :global(tr > :nth-child(4)) { display: none }
  .arrivals :global(td), .arrivals :global(th) { min-width: 0; padding-inline: 0.35rem; font-size: 0.85rem }
}
