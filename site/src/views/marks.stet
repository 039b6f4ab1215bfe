// What's been measured, drawn on the chart where it was measured.
import ../analysis/fall { Fall }
import ../analysis/ranking { Ranked }
import ../analysis/trace { Line, Point }
import ../plot/axes { Scale }
import ../session
import ../wording
import ./plot_parts { hue_of }

// A label is left off once its mark is this close to the onset, as a percentage of the chart.
const crowded_percent = 4.0

// Arrivals are marked once the chart shows no more than this long.
const arrivals_seconds = 13.0

// These go inside the chart's drawing.
pub view FallLines(it: Fall, scale: Scale) {
  span = session.span
  level = scale.percent(it.before_hertz)

  <line class="line guide" x1={max(span.percent(it.onset), 0.0)} x2="100" y1={level} y2={level}/>
  if session.slope is some(line)
      and span.percent(it.extreme.sample) - span.percent(it.onset) > crowded_percent {
    <FittedLine
      class="tangent"
      line={line}
      from={it.onset}
      to={it.onset + session.slope_samples * 3}
      scale={scale}
    />
    <FittedLine
      class="slope"
      line={line}
      from={it.onset}
      to={it.onset + session.slope_samples}
      scale={scale}
    />
  }
}

pub view FittedLine(line: Line, from: Int, to: Int, scale: Scale, ...line) {
  <line
    class="line fitted"
    x1={session.span.percent(from)}
    y1={scale.percent(line.at(from))}
    x2={session.span.percent(to)}
    y2={scale.percent(line.at(to))}
    ...
  />
}

pub view FallMarks(it: Fall, scale: Scale) {
  extreme = "{wording.words_for(it.direction).lowest_label} {wording.hertz(it.extreme.hertz)}"
  is_rise = it.direction == :rise

  <Mark label={extreme} point={it.extreme} onset={it.onset} scale={scale} is_above={is_rise}/>
  if it.half_back is some(point) {
    <Mark label="Halfway back" point={point} onset={it.onset} scale={scale} is_above={not is_rise}/>
  }
  if it.nine_tenths_back is some(point) {
    <Mark label="90% back" point={point} onset={it.onset} scale={scale} is_above={is_rise}/>
  }
}

pub view ArrivalMarks(arrivals: [Ranked], scale: Scale) {
  if session.span.width > arrivals_seconds * F64(session.recording.rate) { return }
  for row in arrivals key row.arrival.station {
    (station, sample) = (row.arrival.station, row.arrival.sample)
    hertz = session.recording.stations[station].hertz(sample) else continue
    if session.span.shows(sample) and not session.hidden.has(station) {
      <i
        class="arrival station"
        style.--hue={hue_of(station)}
        style.left="{session.span.percent(sample)}%"
        style.top="{scale.percent(hertz)}%"
      ></i>
    }
  }
}

view Mark(label: Str, point: Point, onset: Int, scale: Scale, is_above: Bool) {
  left = session.span.percent(point.sample)

  if session.span.shows(point.sample)
      and left - session.span.percent(onset) > crowded_percent / 4.0 {
    <div
      class="mark"
      class.above={is_above}
      style.left="{left}%"
      style.top="{scale.percent(point.hertz)}%"
    >
      // The label slides along as its mark nears an edge, so that it stays inside the chart.
      <span style.translate="{-left.clamp(15.0, 85.0)}%">{label}</span>
    </div>
  }
}
