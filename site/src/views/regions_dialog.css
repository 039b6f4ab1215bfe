.regions-dialog { width: min(40rem, calc(100vw - 1.5rem)); max-width: none }
.regions-zone { display: grid; gap: 0.75rem; padding: 0; border: 0 }
.regions-zone.dropping { outline: 3px dashed var(--measure); outline-offset: 0.5rem }
header { display: flex; align-items: center; justify-content: space-between }
h2, p { margin: 0; overflow-wrap: anywhere }
form { max-width: none }
.lists { display: grid; grid-template-columns: 3fr 2fr; gap: 1rem 1.5rem; align-items: start }
fieldset { display: grid; gap: 0.35rem; min-width: 0; margin: 0 }
.field { display: grid; grid-template-columns: 40% minmax(0, 1fr); grid-auto-flow: column; gap: 0.25rem; align-items: center; overflow-wrap: anywhere }
.field small { color: var(--muted-foreground) }
footer { display: flex; flex-wrap: wrap; gap: 0.5rem; justify-content: end }
footer .ghost { margin-inline-end: auto }

@media (width < 40rem) {
  .lists { grid-template-columns: minmax(0, 1fr) }
}
