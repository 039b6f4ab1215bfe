// The pieces that every chart is made of.
import ../plot/axes { Tick }
import ../session

// Neighboring columns of a file are often neighbors on the grid, so they get neighboring colors.
pub fn hue_of(station: Int) -> F64 {
  275.0 - 255.0 * F64(station) / F64(max(session.recording.stations.size - 1, 1))
}

pub view StationName(station: Int) {
  <span class="station-name">
    <i class="station" style.--hue={hue_of(station)}></i>
    {session.recording.stations.get(station)?.name else ""}
  </span>
}

// A drawing whose coordinates are percentages of its width and height.
pub view Drawing(label: Str, children: view()) {
  <svg
    class="drawing"
    viewBox="0 0 100 100"
    preserveAspectRatio="none"
    role="img"
    aria-label={label}
  >
    children()
  </svg>
}

pub view TimeAxis(ticks: [Tick]) {
  <div class="time-axis" aria-hidden="true">
    for i, tick in ticks key i { <span style.left="{tick.percent}%">{tick.label}</span> }
  </div>
}

pub view ValueAxis(ticks: [Tick]) {
  <div class="value-axis" aria-hidden="true">
    for i, tick in ticks key i {
      <div style.top="{tick.percent}%"><span>{tick.label}</span></div>
    }
  </div>
}
