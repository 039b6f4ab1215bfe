// The chart that the analyst zooms into, with its toolbar and its key.
import icons { Icon }
import extra/gestures { Motion }
import ../analysis/weighting { common_frequency }
import ../framing { Framing }
import ../plot/axes { time_ticks }
import ../plot/scene { Panel, scene_of }
import ../session
import ./marks { ArrivalMarks, FallLines, FallMarks }
import ./plot_parts { Drawing, StationName, TimeAxis, ValueAxis, hue_of }
import ./ruler { RulerLines, RulerReadout }

// Time is counted from the heading's time while the chart is within this of it.
const nearby_seconds = 20 * 60

live shown = session.recording.every_station().filter(station => not session.hidden.has(station))

live picture = scene_of(
  session.recording, session.outlines, @shown, session.members, session.regions, session.span,
)

live origin: Int? = origin_for(
  session.current?.listed_at,
  session.span.first(),
  session.span.last(),
  session.recording.rate,
)

// How far across the chart the pointer is, or the keys have put the cursor, and the station whose
// name the pointer is resting on.
var pointer_share: F64? = none
var spotlit: Int? = none
live cursor = @pointer_share.map(share => session.span.sample_at(share))

fn origin_for(listed_at: Int?, first: Int, last: Int, rate: Int) -> Int? {
  sample = try listed_at
  if max(sample - first, last - sample) <= nearby_seconds * rate { sample } else { none }
}

pub view Chart() {
  <div class="chart">
    <Toolbar/>
    if session.ruler is some(it) { <RulerReadout it={it}/> }
    <Surface/>
    <Key/>
  </div>
}

view Toolbar() {
  <div class="toolbar">
    <div class="segmented" role="group" aria-label="Show">
      for choice in Framing.all {
        <button
          aria-pressed={
            session.span == session.span_for(choice)
              and (choice == :everything or session.current is not none)
          }
          disabled={session.current is none and choice != :everything}
          on.click={session.frame(choice)}
        >
          {choice.label}
        </button>
      }
    </div>
    <span class="hint">
      if session.ruler is none { "Drag to move. " }
      "Double-click or Ctrl-scroll to zoom."
    </span>
    <div class="row end">
      <button class="ghost" aria-pressed={session.ruler is not none} on.click={ruler.toggle()}>
        <Icon name={icons.ruler}/>"Measure"
      </button>
      <button
        class="ghost icon"
        aria-label="Zoom in"
        data-tip="Zoom in"
        disabled={not session.span.can_zoom_in()}
        on.click={session.zoom(2.0, zoom_anchor())}
      >
        <Icon name={icons.zoom_in}/>
      </button>
      <button
        class="ghost icon"
        aria-label="Zoom out"
        data-tip="Zoom out"
        disabled={not session.span.can_zoom_out(session.recording.sample_count)}
        on.click={session.zoom(0.5, zoom_anchor())}
      >
        <Icon name={icons.zoom_out}/>
      </button>
    </div>
  </div>
}

// The buttons close in on the heading's time while that's in sight, since it's what she came to
// see.
fn zoom_anchor() -> F64 {
  if session.current?.listed_at is some(listed_at) and session.span.shows(listed_at) {
    session.span.percent(listed_at) / 100.0
  } else {
    0.5
  }
}

fn follow(motion: Motion, width: F64) {
  session.pan(-motion.dx / width)
  session.zoom(motion.scale, motion.x / width)
}

// The wheel by itself still scrolls the page.
fn turn_wheel(event: PointerEvent) {
  if not (event.ctrl or event.meta or event.dx.abs() > event.dy.abs()) { return }
  event.prevent_default()
  follow(gestures.wheel(event), event.width)
}

// A step is a hundredth of the chart, or one sample once that's more.
fn move_cursor(way: Int) {
  from = session.span.sample_at(@pointer_share else zoom_anchor())
  step = max((session.span.width / 100.0).to_int_clamped(), 1)
  @pointer_share = (session.span.percent(from + way * step) / 100.0).clamp(0.0, 1.0)
}

fn press_key(event: KeyEvent) {
  if event.ctrl or event.meta or event.alt { return }
  match event.key {
    "ArrowLeft" if event.shift => move_cursor(-1)
    "ArrowRight" if event.shift => move_cursor(1)
    "ArrowLeft" => session.pan(-0.1)
    "ArrowRight" => session.pan(0.1)
    "+" | "=" => session.zoom(2.0, zoom_anchor())
    "-" => session.zoom(0.5, zoom_anchor())
    "Escape" => ruler.cancel_drag()
    else => return
  }

  event.prevent_default()
}

view Surface() {
  var pointers = gestures.Pointers.new()

  // While the ruler is out, one pointer draws it. Two fingers still move and zoom the chart.
  fn press(event: PointerEvent) {
    @pointer_share = event.x / event.width
    if event.button != 0 { return }
    @pointers.press(event)
    if @pointers.count() == 1 { ruler.begin_drag(event) } else { ruler.cancel_drag() }
  }

  fn move(event: PointerEvent) {
    @pointer_share = event.x / event.width
    motion = @pointers.move(event) else return
    if session.ruler is none or motion.pointer_count > 1 {
      follow(motion, event.width)
    } else {
      ruler.continue_drag(event)
    }
  }

  <div
    class="surface"
    class.measuring={session.ruler is not none}
    tabindex="0"
    role="group"
    aria-label="Chart"
    on.pointerdown={press(event)}
    on.pointermove={move(event)}
    on.pointerup={
      @pointers.lift(event)
      ruler.end_drag()
    }
    on.pointercancel={
      @pointers.cancel(event)
      ruler.cancel_drag()
    }
    on.pointerleave={if not event.touch { @pointer_share = none }}
    on.dblclick={session.zoom(3.0, event.x / event.width)}
    on.wheel={turn_wheel(event)}
    on.keydown={press_key(event)}
  >
    <FrequencyPanel/>
    <SwingPanel/>
    if @cursor is some(sample) and session.span.shows(sample) {
      <div class="cursor" style.left="{session.span.percent(sample)}%">
        <span>{session.recording.clock_at(sample)}</span>
      </div>
    }
    <TimeAxis ticks={time_ticks(session.recording, session.span, @origin)}/>
  </div>
}

view FrequencyPanel() {
  <div class="panel frequency">
    <h3>"Frequency" <small>"Hz"</small></h3>
    <ValueAxis ticks={@picture.frequency.scale.ticks(6, 1.0)}/>
    <Drawing label="Each station's frequency, and the common frequency">
      <StationLines panel={@picture.frequency}/>
      if @picture.common_path is some(path) { <path class="line common" d={path}/> }
      if session.current?.fall is some(it) { <FallLines it={it} scale={@picture.frequency.scale}/> }
      if session.ruler is some(it) { <RulerLines it={it} scale={@picture.frequency.scale}/> }
    </Drawing>
    if session.current is some(found) {
      <ArrivalMarks arrivals={found.arrivals} scale={@picture.frequency.scale}/>
    }
    if session.current?.fall is some(it) { <FallMarks it={it} scale={@picture.frequency.scale}/> }
  </div>
}

view SwingPanel() {
  <div class="panel swings">
    <h3>"Swings" <small>"mHz from the common frequency"</small></h3>
    if @picture.swings is some(panel) {
      <ValueAxis ticks={panel.scale.ticks(4, 0.001)}/>
      <Drawing label="Each station's distance from the common frequency">
        <StationLines panel={panel}/>
      </Drawing>
    } else if session.members.is_empty() {
      <p>"There's no sound station to take a common frequency from."</p>
    } else {
      <p>"Zoom in to 20 minutes or less to see the swings."</p>
    }
  </div>
}

view StationLines(panel: Panel) {
  for line in panel.lines {
    <path
      class="line station"
      class.faded={@spotlit is some(station) and station != line.station and @shown.has(station)}
      style.--hue={hue_of(line.station)}
      d={line.path}
    />
  }
}

// Names the lines, gives their readings under the pointer, and hides or shows each station.
view Key() {
  <div class="key">
    for station, it in session.recording.stations key station {
      <button
        class="plain"
        aria-label="Show {it.name}"
        aria-pressed={not session.hidden.has(station)}
        on.click={session.toggle_hidden(station)}
        on.pointerenter={if not event.touch { @spotlit = station }}
        on.pointerleave={@spotlit = none}
      >
        <StationName station={station}/>
        <small>
          if @cursor is some(sample) { {it.hertz(sample)?.to_fixed(3) else "missed"} }
        </small>
      </button>
    }
    <div>
      <span class="station-name"><i></i>"Common"</span>
      <small>
        if @cursor is some(sample) {
          common = common_frequency(
            session.recording,
            session.regions,
            session.members,
            sample,
            sample + 1,
          )
          {common.at(sample)?.to_fixed(3) else "missed"}
        }
      </small>
    </div>
  </div>
}
