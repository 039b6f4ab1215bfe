// A ruler that the analyst lays over the chart, to measure the common frequency for herself.
import ../analysis/fall { Measurement, measure_between }
import ../analysis/trace { Point }
import ../analysis/weighting { common_frequency }
import ../plot/axes { Scale }
import ../session { Ruler }
import ../wording
import ./marks { FittedLine }

// A press this near an end of the ruler moves that end.
const grip_pixels = 10.0

// `anchor` is the end that stays put, and `before` is what comes back if the drag is broken off.
data Drag { anchor: Int, before: Ruler }

var drag: Drag? = none

live reading: Measurement? = {
  if session.ruler is some(it) {
    common =
      common_frequency(session.recording, session.regions, session.members, it.from, it.to + 1)
    measure_between(common, it.from, it.to)
  } else {
    none
  }
}

// The fields count seconds from the heading's time, or else from the start of the recording.
live origin = session.current?.listed_at else 0

pub fn toggle() {
  @drag = none
  across_middle = Ruler.between(session.span.sample_at(0.3), session.span.sample_at(0.6))
  session.set_ruler(if session.ruler is none { across_middle } else { none })
}

pub fn begin_drag(event: PointerEvent) {
  before = session.ruler else return
  from_end = distance_to(before.from, event)
  to_end = distance_to(before.to, event)
  anchor = if min(from_end, to_end) > grip_pixels {
    session.span.sample_at(event.x / event.width)
  } else if from_end < to_end {
    before.to
  } else {
    before.from
  }

  @drag = Drag { anchor, before }
}

fn distance_to(sample: Int, event: PointerEvent) -> F64 {
  (session.span.percent(sample) / 100.0 * event.width - event.x).abs()
}

pub fn continue_drag(event: PointerEvent) {
  if session.ruler is none { return }
  anchor = @drag?.anchor else return
  sample = session.span.sample_at(event.x / event.width)
  if sample != anchor { session.set_ruler(Ruler.between(anchor, sample)) }
}

pub fn end_drag() { @drag = none }

pub fn cancel_drag() {
  if @drag is some(it) and session.ruler is not none { session.set_ruler(it.before) }
  @drag = none
}

fn move_end(seconds: F64, other_end: Int) {
  last = max(session.recording.sample_count - 1, 0)
  sample = (@origin + session.recording.samples_in(seconds.clamp(-1e9, 1e9))).clamp(0, last)
  session.set_ruler(Ruler.between(sample, other_end))
}

fn seconds_of(sample: Int) -> F64 { session.recording.seconds_in(sample - @origin).round_to(3) }

// These go inside the chart's drawing.
pub view RulerLines(it: Ruler, scale: Scale) {
  (left, right) = (session.span.percent(it.from), session.span.percent(it.to))

  <rect class="band" x={left} y="0" width={right - left} height="100"/>
  <line class="line edge" x1={left} x2={left} y1="0" y2="100"/>
  <line class="line edge" x1={right} x2={right} y1="0" y2="100"/>
  if @reading is some(found) {
    <FittedLine class="best-line" line={found.line} from={it.from} to={it.to} scale={scale}/>
  }
}

pub view RulerReadout(it: Ruler) {
  <div class="readout" role="group" aria-label="Ruler">
    <div class="ends">
      "Drag on the chart, or measure from"
      <input
        inputmode="decimal"
        aria-label="From, in seconds"
        value={seconds_of(it.from)}
        on.change={move_end(value, it.to)}
      />
      "to"
      <input
        inputmode="decimal"
        aria-label="To, in seconds"
        value={seconds_of(it.to)}
        on.change={move_end(value, it.from)}
      />
      "s"
    </div>
    if @reading is some(found) {
      <dl>
        <div>
          <dt>"Slope"</dt>
          <dd>{wording.slope(found.line.hertz_per_second(session.recording.rate))}</dd>
        </div>
        <div><dt>"Change"</dt><dd>{wording.change(found.last.hertz - found.first.hertz)}</dd></div>
        <Extreme label="Lowest" point={found.lowest}/>
        <Extreme label="Highest" point={found.highest}/>
      </dl>
    } else {
      <p>"It takes two readings to measure anything."</p>
    }
  </div>
}

view Extreme(label: Str, point: Point) {
  <div>
    <dt>{label}</dt>
    <dd>
      "{wording.hertz(point.hertz)} at {wording.exact_seconds(session.recording, point.sample - @origin)}"
    </dd>
  </div>
}
