.region-table :global(table), .region-table :global(tr), .region-table :global(th) { --row-background: var(--card); background: var(--card) }

@media (width < 46rem) {
  .region-table :global(td), .region-table :global(th) { min-width: 0; padding-inline: 0.35rem; font-size: 0.85rem }
}
