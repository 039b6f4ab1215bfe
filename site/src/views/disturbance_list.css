.found { position: sticky; top: 1rem; display: flex; flex-direction: column; gap: 0.6rem; max-height: calc(100dvh - 2rem) }
h2 { margin: 0; font-size: 1.1rem }
ol { margin: 0; padding: 0; list-style: none; overflow-y: auto }
li { margin: 0; padding-bottom: 2px }
.entry { display: grid; grid-template-columns: auto 1fr auto; gap: 0 0.6rem; align-items: center; width: 100%; padding: 0.5rem 0.6rem; border: 1px solid transparent; border-radius: var(--radius); text-align: start }
.entry:hover { background: var(--secondary) }
.entry[aria-current="true"] { background: var(--card); border-color: var(--measure) }
.entry .pin { grid-row: 1 / 3 }
.entry strong { font-weight: 600; white-space: nowrap }
.entry small { grid-area: 2 / 2 / 3 / 4; color: var(--muted-foreground); overflow-wrap: anywhere }
.size { grid-area: 1 / 3; font-size: 0.85rem; white-space: nowrap }
.badge { grid-area: 3 / 2 / 4 / 4; justify-self: start; margin-top: 0.25rem }

@media (width < 62rem) {
  .found { position: static; max-height: 36rem }
}
