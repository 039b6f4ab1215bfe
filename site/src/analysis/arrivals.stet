// When a disturbance reached each station: the sample at which the station left a narrow band
// round its earlier course. All stations get the same band, or a quiet meter would seem early.
import ../readings/recording { Recording }
import ./ranking { Arrival }
import ./sighting { Direction }
import ./trace { Line, Trace, average, fit_line, has_reading, scatter }

pub const narrowest_band_hertz = 0.005
const band_over_noise = 5.0

// These are counted from the moment when the disturbance was noticed, which is after it began.
const calm_begins_seconds_before = 9
pub const calm_ends_seconds_before = 3
const latest_arrival_seconds_after = 6

// A heavy region swings less than a light one, so it takes less than the band to show a swing.
const least_swing_hertz = 0.002

// `first_against` is the first sample at which a station left its course the other way.
pub data Timing { band_hertz: F64, arrivals: List<Arrival>, first_against: Int? }

// A station's readings, and the line that they followed while all was calm.
data Course { station: Int, trace: Trace, line: Line, noise_hertz: F64 }

// A station has no arrival if its readings can't fix the moment, as when that falls in a gap.
pub fn time_arrivals(
  recording: Recording,
  stations: [Int],
  noticed: Int,
  direction: Direction,
) -> Timing {
  claim every arrival in result.arrivals { is_between_readings(recording, arrival) }

  rate = recording.rate
  calm_end = max(noticed - calm_ends_seconds_before * rate, rate)
  courses = stations.filter_map(station => course_of(recording, station, noticed, calm_end))
  noise = courses.map(course => course.noise_hertz).max() else 0.0
  band_hertz = max(narrowest_band_hertz, band_over_noise * noise)
  from = after_false_starts(courses, calm_end, band_hertz, direction)
  arrivals = courses.filter_map(course => course.arrival(from, band_hertz, direction))
  swing_band = max(least_swing_hertz, band_over_noise * noise) / 2.0
  against =
    courses.filter_map(it => it.first_well_outside(calm_end, swing_band, direction.opposite()))
  Timing { band_hertz, arrivals, first_against: against.min() }
}

// A station that's back on its course before any other has left hadn't been reached yet.
fn after_false_starts(courses: [Course], calm_end: Int, band: F64, direction: Direction) -> Int {
  var from = calm_end
  loop {
    starts = courses
      .filter_map(it => (try it.arrival(from, band, direction), it))
      .sorted_by(start => start.0.sample)
    [(first, course), (second, _), ..] = starts else return from
    from = course.first_inside(first.sample, second.sample, band, direction) else return from
  }
}

// The station has a real reading both at its arrival and just before it, so no gap hides the
// moment.
pub spec fn is_between_readings(recording: Recording, arrival: Arrival) -> Bool {
  if not (0 <= arrival.station < recording.stations.size) { return false }
  readings = recording.stations[arrival.station].readings
  1 <= arrival.sample < readings.size
    and readings[arrival.sample - 1] != 0
    and readings[arrival.sample] != 0
}

fn course_of(recording: Recording, station: Int, noticed: Int, calm_end: Int) -> Course? {
  claim if result is some(it) {
    it.station == station and every sample in it.trace.first..it.trace.end() {
      if it.trace.at(sample) is not none { has_reading(recording, [station], sample) }
    }
  }

  from = noticed - calm_begins_seconds_before * recording.rate
  trace =
    average(recording, [station], from, noticed + latest_arrival_seconds_after * recording.rate)
  calm = trace.points(from, calm_end)
  if calm.size < recording.rate { return none }
  line = try fit_line(calm)
  Course { station, trace, line, noise_hertz: scatter(calm, line) }
}

// How far the station has gone from its course, in the disturbance's direction.
fn Course.departure(self, sample: Int, direction: Direction) -> F64? {
  direction.sign() * ((try @trace.at(sample)) - @line.at(sample))
}

// Finds where the station is plainly on its way, and walks back from there to the band's edge.
fn Course.arrival(self, calm_end: Int, band: F64, direction: Direction) -> Arrival? {
  claim if result is some(it) {
    it.station == @station
      and @trace.at(it.sample) is not none
      and @trace.at(it.sample - 1) is not none
  }

  var sample = try @first_well_outside(calm_end, band, direction)
  while (try @departure(sample - 1, direction)) > band {
    sample -= 1
    if sample <= calm_end { return none }
  }

  Arrival { station: @station, sample }
}

// It takes two samples running, so that a stray reading doesn't count.
fn Course.first_well_outside(self, calm_end: Int, band: F64, direction: Direction) -> Int? {
  for sample in calm_end + 1..@trace.end() {
    here = @departure(sample, direction) else continue
    next = @departure(sample + 1, direction) else continue
    if min(here, next) > 2.0 * band { return sample }
  }

  none
}

fn Course.first_inside(self, from: Int, to: Int, band: F64, direction: Direction) -> Int? {
  for sample in from..to {
    if @departure(sample, direction) is some(it) and it <= band { return sample }
  }

  none
}
