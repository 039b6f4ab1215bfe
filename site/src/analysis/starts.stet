// When a fall began. A sharp trip counts from its break, and not from a drift before it. Any other
// counts from where the frequency left its course. The stations' first arrival tells that, so long
// as they were calm until then. If they weren't, it's the corner in their common frequency, where
// swings cancel.
import ../readings/recording { Rate, Recording, whole_microhertz }
import ../readings/roster { Region }
import ./arrivals { Timing, narrowest_band_hertz, time_arrivals }
import ./disturbances { Disturbance }
import ./drift { Approach }
import ./durations { lead_seconds }
import ./fall { turns_back }
import ./kicks { with_stand_ins_for_short_gaps }
import ./noise { noise_jump_at }
import ./sighting { Direction, Threshold, jump_seconds }
import ./trace { Trace, average }
import ./weighting { common_frequency }

// A corner is looked for from this long before the fall was noticed, and the course before it is
// followed back for as long again.
const look_back_seconds = 5

// A swing's crest can be level for a second, but not for this long.
const plainly_level_seconds = 3

// The samples in 0.2 s. With fewer readings before it, a corner may only be where the file begins.
fn needed_before_corner(rate: Rate) -> Size { rate / 5 }

const well_off_course_hertz = 2.0 * narrowest_band_hertz

pub data Start {
  // The last sample before the fall.
  sample: Int,
  // If it isn't, nothing showed when the fall began, and it counts from when it was noticed.
  is_timed: Bool,
  // What it would have been if it had gone by the arrivals alone.
  before_arrivals: Int,
}

// `steady` has no kicks. A station that's left out may have jumped first, but the common frequency
// hasn't, so this only goes by the `members`.
pub fn Start.new(
  steady: Recording,
  regions: [Region],
  members: [Int],
  jump: Disturbance,
  threshold: Threshold,
) -> Start {
  run_up = RunUp(with_stand_ins_for_short_gaps(steady), regions, members, jump, threshold)
  departure = run_up.departure()
  timed = run_up.sharp_break(departure) else departure?.sample
  before_noticed = jump.first_sample - 1
  Start {
    sample: timed else before_noticed,
    is_timed: timed is not none,
    before_arrivals: run_up.before_arrivals() else before_noticed,
  }
}

// What the members and their common frequency did as a jump came on.
data RunUp {
  recording: Recording,
  regions: [Region],
  members: [Int],
  jump: Disturbance,
  threshold: Threshold,
  direction: Direction,
  timing: Timing,
  common: Trace,
  corner: Int?,
}

fn RunUp.new(
  take recording: Recording,
  regions: [Region],
  members: [Int],
  jump: Disturbance,
  threshold: Threshold,
) -> RunUp {
  (noticed, seen, rate) = (jump.first_sample, jump.sighting.sample, recording.rate)
  direction = jump.sighting.direction
  timing = time_arrivals(recording, members, noticed, direction)
  common =
    common_frequency(recording, regions, members, noticed - lead_seconds * rate, seen + 2 * rate)
  corner = corner_of(common, noticed, seen, direction, rate)
  RunUp { recording, regions, members, jump, threshold, direction, timing, common, corner }
}

fn RunUp.before_arrivals(self) -> Int? { @timing.arrivals.map(it => Int(it.sample) - 1).min() }

fn RunUp.approach(self, take trace: Trace) -> Approach {
  Approach(trace, @jump.first_sample, @direction, @recording.rate, @threshold)
}

// The last sample before the frequency left its course.
data Departure { sample: Int, is_by_arrivals: Bool }

// It's none if there's neither an arrival nor a plain corner.
fn RunUp.departure(self) -> Departure? {
  if @before_arrivals() is some(sample) and not @overrules_arrivals(sample) {
    return Departure { sample, is_by_arrivals: true }
  }

  corner = try @corner
  Departure { sample: @lead_in(corner) else corner, is_by_arrivals: false }
}

// Whether there's a plain corner, and a reason to doubt the `start` that the arrivals give.
fn RunUp.overrules_arrivals(self, start: Int) -> Bool {
  corner = @corner else return false
  if not @were_calm(min(start, corner)) { return true }
  if start >= corner { return @is_late(start, corner) }
  @is_only_swing(corner) or (@jump.reversal is not none and @rises_first(start, corner))
}

// In the lead up to a sample, no station went against the fall, as one does in a swing or a rise.
fn RunUp.were_calm(self, until: Int) -> Bool {
  rate = @recording.rate
  well_off = whole_microhertz(well_off_course_hertz).to_int_clamped()
  @members.all(station => {
    own = average(@recording, [station], until - lead_seconds * rate, until + 1)
    least = max(well_off, noise_jump_at(@recording.stations[station])) + 1
    for seconds in 0..=lead_seconds - jump_seconds {
      end = until - seconds * rate
      if turns_back(own.points(end - jump_seconds * rate, end), @direction, least) { return false }
    }

    true
  })
}

// A station's course takes in the readings' first second, even if the fall began in it.
fn RunUp.is_late(self, start: Int, corner: Int) -> Bool {
  corner < @recording.rate
    or (@common.fallen(corner, start, @direction) is some(hertz) and hertz > well_off_course_hertz)
}

// The stations began to move against one another before the corner, and it all canceled.
fn RunUp.is_only_swing(self, corner: Int) -> Bool {
  @timing.first_against is some(sample)
    and sample <= corner
    and was_level(@common, corner, @recording.rate)
}

// Some stations fell from the start, but the common frequency went up before it came down.
fn RunUp.rises_first(self, start: Int, corner: Int) -> Bool {
  @common.points(start, corner).any(it => {
    @common.fallen(start, it.sample, @direction) is some(hertz) and hertz < -well_off_course_hertz
  })
}

// A fall that gathers pace may have left a course that was plainly level some time before its
// corner.
fn RunUp.lead_in(self, corner: Int) -> Int? {
  samples = plainly_level_seconds * @recording.rate
  last_level = try @common.points(corner - jump_seconds * @recording.rate, corner)
    .last_where(it => {
      @common.at(it.sample - samples) is not none and was_level(@common, it.sample, samples)
    })

  is_falling = (try @common.fallen(last_level.sample, corner, @direction)) > narrowest_band_hertz
  if is_falling { last_level.sample } else { none }
}

// Where the trip broke from a drift, or from a level course. It's none unless that was sharp.
fn RunUp.sharp_break(self, departure: Departure?) -> Int? {
  common = @approach(@common)
  if common.only_drifts_until(@jump.first_sample) and @later_break() is some(sample) {
    return sample
  }

  (left, corner) = (try departure, try @corner)
  past_drift = if left.is_by_arrivals and left.sample < corner {
    @first_past_drift(common, corner)
  } else {
    common.start_past_drift(left.sample, corner, narrowest_band_hertz)
  }

  if common.breaks_at(past_drift) { past_drift } else { none }
}

// A swing that cancels can make a drift grid-wide. A trip in its time then breaks after it's
// noticed.
fn RunUp.later_break(self) -> Int? {
  (noticed, rate) = (@jump.first_sample, @recording.rate)
  (from, to) = (noticed - lead_seconds * rate, @jump.quiet_from(rate))
  longer = common_frequency(@recording, @regions, @members, from, to)
  approach = @approach(longer)
  jumped = try approach.first_jump(noticed, @jump.last_sample)
  corner = try corner_of(longer, jumped, jumped, @direction, rate)
  if corner >= noticed and approach.breaks_at(corner) { corner } else { none }
}

// A trip that spreads begins at its first station, however little that moves the common frequency.
// But that station was only swinging if another went the other way, or they all bend at the corner.
fn RunUp.first_past_drift(self, common: Approach, corner: Int) -> Int {
  stations = @timing.arrivals.map(
    it => @approach(average(@recording, [it.station], @common.first, @common.end()))
  )
  var first = corner
  for i, arrival in @timing.arrivals {
    first = min(first, stations[i].start_past_drift(arrival.sample - 1, corner, @timing.band_hertz))
  }

  is_swing = stations.any(it => it.swings_back(common, first, corner))
    or stations.all(it => it.bends_with(common, first, corner))
  if is_swing and common.is_slow(first, corner) { corner } else { first }
}

// Where the frequency takes up half of the pace that it has in its steepest second. The fall was
// first `noticed`, and most widely `seen`, as a jump. It's none unless the corner is plain.
pub fn corner_of(common: Trace, noticed: Int, seen: Int, direction: Direction, rate: Rate) -> Int? {
  (steepest, pace) = try common.points(noticed, seen + rate)
    .filter_map(it => (it.sample, try common.fallen(it.sample - rate, it.sample, direction)))
    .max_by(it => it.1)
  if pace < narrowest_band_hertz { return none }

  // A pause of half a second ends the search, since what came before that was something else.
  (per_sample, half_second) = (pace / 2.0 / F64(rate), rate / 2)
  var corner = steepest
  for sample in reverse noticed - look_back_seconds * rate..steepest {
    if sample < min(corner - half_second, steepest - rate) { break }
    hertz = common.fallen(sample, corner, direction) else continue
    if hertz > per_sample * F64(corner - sample) { corner = sample }
  }

  if common.at(corner - needed_before_corner(rate)) is none or common.at(corner + 1) is none {
    return none
  }

  // If it had gone as fast before, this may only be one stroke of a swing.
  has_gone_as_fast = common.points(corner - look_back_seconds * rate, corner).any(it => {
    common.fallen(it.sample - half_second, it.sample, direction) is some(hertz)
      and hertz > per_sample * F64(half_second)
  })

  if has_gone_as_fast and not was_level(common, corner, rate) { none } else { corner }
}

// Whether it kept within the narrowest band for so many samples.
fn was_level(common: Trace, until: Int, samples: Int) -> Bool {
  common.reach(until - samples, until) <= narrowest_band_hertz
}
