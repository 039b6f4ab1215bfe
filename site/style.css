@import "stet/look";

@palette { color: #a21caf; gray: cool; buttons: ink }

:root {
  --font-size: 15px;
  --font-heading: "Iowan Old Style", "Palatino Linotype", Palatino, Charter, Georgia, serif;
  --measure: light-dark(#a21caf, #e36bf7);
  --grid-line: color-mix(in oklab, var(--foreground) 8%, transparent);
}

body { background: var(--sidebar); font-variant-numeric: tabular-nums }

/* The frame of the page */

.page { display: block; border: 0; max-width: 96rem; min-height: 100dvh; margin-inline: auto; padding: 1rem 1.5rem 3rem }
.masthead { display: flex; flex-wrap: wrap; gap: 0.5rem 1.5rem; align-items: center; justify-content: space-between }
.masthead h1 { font-size: 1.65rem; letter-spacing: -0.01em }
.masthead .row { --gap: 0.25rem }
.page.dropping { outline: 3px dashed var(--measure); outline-offset: -0.5rem }
.notice { display: flex; gap: 1rem; align-items: center; justify-content: space-between; margin-top: 0.75rem; overflow-wrap: anywhere }
.notice ul { margin: 0; padding: 0; list-style: none }
.busy { position: fixed; top: 1rem; left: 50%; z-index: 5; display: flex; gap: 0.5rem; align-items: center; margin: 0; translate: -50% }
.busy:has(.spinner) { padding: 0.5rem 1rem; border: 1px solid var(--border); border-radius: 2rem; background: var(--popover); box-shadow: 0 4px 16px #0002 }
.desk { display: grid; grid-template-columns: 18.5rem minmax(0, 1fr); gap: 1.25rem; align-items: start; margin-top: 0.75rem }
.desk main { display: grid; grid-template-columns: minmax(0, 1fr); gap: 1.25rem; padding: 0 }

.sheet { padding: 1rem 1.25rem; border: 1px solid var(--border); border-radius: 12px; background: var(--card) }
.sheet > hgroup { margin-bottom: 0.75rem }
.sheet > hgroup h2 { margin: 0; font-size: 1.2rem }
.sheet > hgroup p { max-width: 52rem; margin: 0.1rem 0 0; font-size: 0.93rem }
.footnote { margin: 0.6rem 0 0; color: var(--muted-foreground); font-size: 0.85rem }

@media (width < 62rem) {
  .page, .sheet { padding-inline: 0.75rem }
  .desk { grid-template-columns: minmax(0, 1fr) }

  /* The pins already lead to each disturbance, so on a narrow screen the list comes last. */
  .desk main { order: -1 }
}

/* What the charts share */

.drawing { position: relative; display: block; width: 100%; height: 100% }
.station { color: light-dark(oklch(0.6 0.15 var(--hue)), oklch(0.76 0.14 var(--hue))) }
.station-name { display: inline-flex; gap: 0.35rem; align-items: center; white-space: nowrap }
.station-name i { flex: none; width: 0.65rem; height: 0.65rem; border-radius: 50%; background: currentColor }
.value-axis div { position: absolute; inset-inline: 0; border-top: 1px solid var(--grid-line) }
.value-axis span { position: absolute; right: calc(100% + 0.4rem); color: var(--muted-foreground); font-size: 0.75rem; translate: 0 -50% }
.line { fill: none; stroke: currentColor; stroke-width: 1.1; stroke-linejoin: round; stroke-linecap: round; vector-effect: non-scaling-stroke }
.time-axis { position: relative; height: 1.4rem; font-size: 0.75rem; color: var(--muted-foreground) }
.time-axis span { position: absolute; top: 0.25rem; translate: -50%; white-space: nowrap }

@media (width < 40rem) {
  .time-axis span:nth-child(odd) { display: none }
}

/* A disturbance's number. Its fill says how widely the disturbance was seen. */

.pin { display: grid; place-items: center; min-width: 1.5rem; height: 1.5rem; padding: 0 0.25rem; border: 1.5px solid var(--foreground); border-radius: 1rem; background: var(--card); font-size: 0.75rem; font-weight: 600; line-height: 1 }
.pin.grid_wide { background: var(--foreground); color: var(--background) }
.pin.one_station { border: 1.5px dashed var(--muted-foreground); color: var(--muted-foreground) }
.pin[aria-pressed="true"] { outline: 2.5px solid var(--measure); outline-offset: 1.5px; z-index: 1 }
