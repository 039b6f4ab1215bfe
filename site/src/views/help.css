.help { width: min(46rem, calc(100vw - 1.5rem)); max-width: none }
header { display: flex; align-items: center; justify-content: space-between }
h2 { margin: 0 }
h3 { margin: 1.5rem 0 0 }
pre { overflow-x: auto; font-size: 0.8rem }
.methods { display: grid; grid-template-columns: 9.5rem 1fr; gap: 0.5rem 1rem }
.methods dt { margin: 0; color: var(--foreground); font-size: inherit; font-weight: 600 }
.methods dd { margin: 0; color: var(--muted-foreground) }

@media (width < 40rem) {
  .methods { grid-template-columns: 1fr; gap: 0.2rem }
}
