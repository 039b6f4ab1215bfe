// What's open, what was found in it, and what the analyst is looking at.
import ./analysis/disturbances { Disturbance, find_disturbances, successor_of }
import ./analysis/fall { first_slope }
import ./analysis/noise { noise_jump, threshold_above }
import ./analysis/sighting { Threshold }
import ./analysis/silences { long_silences }
import ./analysis/study { Study }
import ./analysis/trace { Line }
import ./framing { Framing, most_notable }
import ./plot/series { Outline }
import ./plot/span { Span }
import ./readings/made_up_day { Incident }
import ./readings/recording { Recording, clock }
import ./readings/roster { Roster }
import ./wording { Label }

// Where the readings came from. Only a made-up day has `incidents`.
pub data Source { title: Text, notes: List<Text> = [], incidents: List<Incident> = [] }

pub var source: Source? = none
pub var recording = Recording { stations: [], sample_count: 0, rate: 10 }
pub var outlines = List<Outline>()

pub live noise_microhertz = noise_jump(@recording)
pub var threshold: Threshold = 20_000
pub live disturbances = find_disturbances(@recording, @threshold, @regions)
pub live silences = long_silences(@recording)

// What the analyst has set, and the regions that are in use for these readings.
pub var roster = Roster()
pub live regions = @roster.regions_of(@recording)

pub var current: Study? = none
pub live selected = @current?.disturbance.id

// How long after the onset the initial slope is measured over.
pub var slope_ms = 1000
pub live slope_samples = @slope_ms * @recording.rate / 1000

pub live slope: Line? = if @current is some(found) and found.fall is some(fall) {
  first_slope(found.common, fall.onset, @slope_samples)
} else {
  none
}

// The studies of the disturbances that several stations saw, by id. They're filled in one at a
// time, since a rough day may have hundreds.
pub var studies = Map<Int, Study>()
pub live is_studied = @studies.size == @disturbances.count(it => it.sighting.scope != :one_station)
var search_count = 0

// The stations whose average is the common frequency. Hiding a station's line doesn't change it.
pub live members: List<Int> = @current?.members else @recording.every_station()
pub var hidden = Set<Int>()

pub var span = Span.whole(0)

// The samples between which the analyst is measuring.
pub data Ruler { from: Int, to: Int } where from <= to

pub fn Ruler.between(a: Int, b: Int) -> Ruler { Ruler { from: min(a, b), to: max(a, b) } }

pub var ruler: Ruler? = none

// The ready-made view that was last chosen. It's kept from one disturbance to the next.
var framing = Framing.swings

task study_each {
  restart on @search_count

  for id in 0..@disturbances.size {
    if @disturbances[id].sighting.scope == :one_station { continue }
    await sleep(0ms)
    @studies[id] = study_of(id)
  }
}

fn study_of(id: Int) -> Study {
  @studies.get(id) else study.study(@recording, @disturbances, id, @threshold, @regions)
}

// The selected disturbance may be studied ahead of its turn.
pub fn label_of(disturbance: Disturbance) -> Label {
  if @selected == disturbance.id { return Label(@recording, disturbance, @current) }
  Label(@recording, disturbance, @studies.get(disturbance.id))
}

// When a disturbance began, to the second.
pub fn start_of(disturbance: Disturbance) -> Text {
  clock(@recording.ms_at(label_of(disturbance).listed_at), 0)
}

pub fn open(take from: Source, take readings: Recording) {
  @outlines = readings.stations.map(station => Outline(station))
  @source = from
  @recording = readings
  @threshold = threshold_above(@noise_microhertz)
  @framing = :swings
  @hidden = Set()
  forget_findings()
  select(most_notable(@recording, @disturbances))
}

// Stays with the same disturbance if it's still found.
pub fn set_threshold(microhertz: Threshold) {
  was_at = @current?.listed_at
  @threshold = microhertz
  forget_findings()
  nearest = was_at.map(sample => nearest_to(sample)) else none
  select(nearest else most_notable(@recording, @disturbances))
}

// Stays with the same disturbance if it's still found, and so do the chart and the ruler.
pub fn set_roster(take given: Roster) {
  @roster = given
  forget_findings()
  was = @current?.disturbance else return
  id = successor_of(was, @disturbances, @recording.rate) else nearest_to(was.first_sample)
  if id is some(it) and @disturbances[it].begins_with(was, @recording.rate) {
    @current = study_of(it)
  } else {
    select(id)
  }
}

fn forget_findings() {
  @studies = Map()
  @search_count += 1
}

fn nearest_to(sample: Int) -> Int? {
  @disturbances.min_by(it => (it.first_sample - sample).abs())?.id
}

pub fn select(id: Int?) {
  @current = id.map(it => study_of(it))
  @ruler = none
  frame(if @framing == :everything { :swings } else { @framing })
}

// Goes to an earlier or a later disturbance, if there is one.
pub fn step(by: Int) {
  id = (@selected else return) + by
  if 0 <= id < @disturbances.size { select(id) }
}

pub fn set_slope_ms(ms: Int) { @slope_ms = ms }

pub fn set_ruler(next: Ruler?) { @ruler = next }

pub fn frame(chosen: Framing) {
  @framing = chosen
  @span = span_for(chosen)
}

pub fn span_for(chosen: Framing) -> Span {
  found = @current else return Span.whole(@recording.sample_count)
  chosen.span(@recording, found)
}

pub fn show(next: Span) { @span = next }

pub fn pan(share: F64) { @span = @span.moved(share, @recording.sample_count) }

pub fn zoom(scale: F64, share: F64) { @span = @span.zoomed(scale, share, @recording.sample_count) }

pub fn toggle_hidden(station: Int) {
  if @hidden.has(station) { _ = @hidden.swap_remove(station) } else { _ = @hidden.add(station) }
}
