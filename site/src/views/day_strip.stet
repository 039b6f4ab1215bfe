// The whole recording at a glance, with a pin for each disturbance and a frame round what's shown.
import ../analysis/disturbances { Disturbance }
import ../plot/axes { Scale, path_of, time_ticks }
import ../plot/series { station_series }
import ../plot/span { Span }
import ../session
import ./plot_parts { Drawing, TimeAxis }

// Pins that are closer than this share of the strip would run together. The list has them all.
const pin_gap_percent = 1.5

live whole = Span.whole(session.recording.sample_count)

live all_series = session.recording.every_station().map(station => {
  station_series(session.recording.stations[station], session.outlines[station], @whole)
})

live scale = Scale.around(@all_series, session.recording.nominal_hertz)
live paths = @all_series.map(series => path_of(series, @whole, @scale))

live pinned = pins_with_room(session.disturbances, session.selected, @whole)

// The selected disturbance gets room first, and then the ones that were seen most widely.
fn pins_with_room(all: [Disturbance], selected: Int?, strip: Span) -> List<Disturbance> {
  var pins = List<Disturbance>()
  for candidate in all.sorted_by(it => (selected != it.id, -Int(it.sighting.scope))) {
    at = strip.percent(candidate.first_sample)
    if pins.all(pin => (strip.percent(pin.first_sample) - at).abs() >= pin_gap_percent) {
      pins.push(candidate)
    }
  }

  pins.sorted_by(pin => pin.id)
}

pub view DayStrip() {
  var is_held = false

  <section class="day" aria-label="The whole recording">
    <div class="pins">
      for disturbance in @pinned {
        <button
          class="plain pin {disturbance.sighting.scope.name}"
          style.left="{@whole.percent(disturbance.first_sample)}%"
          aria-label="Go to disturbance {disturbance.id + 1}"
          aria-pressed={session.selected == disturbance.id}
          data-tip="{session.label_of(disturbance).title} at {session.start_of(disturbance)}"
          on.click={session.select(disturbance.id)}
        >
          "{disturbance.id + 1}"
        </button>
      }
    </div>
    <div
      class="strip"
      on.pointerdown={
        @is_held = true
        center_on(event)
      }
      on.pointermove={if @is_held { center_on(event) }}
      on.pointerup={@is_held = false}
      on.pointercancel={@is_held = false}
    >
      <Drawing label="Every station's frequency, from start to end">
        for station, path in @paths key station { <path class="line" d={path}/> }
      </Drawing>
      <div
        class="window"
        style.left="{100.0 * session.span.from / @whole.width}%"
        style.width="{100.0 * session.span.width / @whole.width}%"
      ></div>
    </div>
    <TimeAxis ticks={time_ticks(session.recording, @whole, none)}/>
  </section>
}

fn center_on(event: PointerEvent) {
  middle = F64(@whole.sample_at(event.x / max(event.width, 1.0)))
  half = session.span.width / 2.0
  session.show(Span(middle - half, middle + half, session.recording.sample_count))
}
