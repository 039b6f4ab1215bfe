.regions-dialog { width: min(40rem, calc(100vw - 1.5rem)); max-width: none }
.regions-zone { display: grid; gap: 0.75rem; padding: 0; border: 0 }
.regions-zone.dropping { outline: 3px dashed var(--measure); outline-offset: 0.5rem }
header { display: flex; align-items: center; justify-content: space-between }
h2, p { margin: 0; overflow-wrap: anywhere }
footer { display: flex; flex-wrap: wrap; gap: 0.5rem; justify-content: end }
footer .ghost { margin-inline-end: auto }
