// When a fall began. The stations' first arrival tells that, so long as they were calm until then.
// If they weren't, it's the corner in their common frequency, where swings cancel. Either way, a
// steep fall counts from its break, and not from a drift before it.
import ../readings/recording { Rate, Recording, whole_microhertz }
import ../readings/roster { Region }
import ./arrivals { Timing, narrowest_band_hertz, time_arrivals }
import ./disturbances { Disturbance }
import ./drift { Approach }
import ./durations { lead_seconds }
import ./fall { turns_back }
import ./kicks { with_stand_ins_for_short_gaps }
import ./noise { noise_jump_at }
import ./sighting { Direction, Threshold, jump_seconds }
import ./trace { Trace, average }
import ./weighting { common_frequency }

// A corner is looked for from this long before the fall was noticed, and the course before it is
// followed back for as long again.
const look_back_seconds = 5

// A swing's crest can be level for a second, but not for this long.
const plainly_level_seconds = 3

// The samples in 0.2 s. With fewer readings before it, a corner may only be where the file begins.
fn needed_before_corner(rate: Rate) -> Size { rate / 5 }

const well_off_course_hertz = 2.0 * narrowest_band_hertz

// Each is the last sample before the fall. `by_arrivals` is the one that the stations give. If it
// isn't timed, both are just before it was noticed.
pub data Start { sample: Int, by_arrivals: Int, is_timed: Bool }

// `steady` has no kicks. A station that's left out may have jumped first, but the common frequency
// hasn't, so this only goes by the `members`.
pub fn Start.new(
  steady: Recording,
  regions: [Region],
  members: [Int],
  jump: Disturbance,
  threshold: Threshold,
) -> Start {
  recording = with_stand_ins_for_short_gaps(steady)
  (noticed, seen, rate) = (jump.first_sample, jump.sighting.sample, recording.rate)
  direction = jump.sighting.direction
  timing = time_arrivals(recording, members, noticed, direction)
  by_arrivals = (timing.arrivals.map(it => Int(it.sample)).min() else noticed) - 1
  usual = Start { sample: by_arrivals, by_arrivals, is_timed: not timing.arrivals.is_empty() }
  common =
    common_frequency(recording, regions, members, noticed - lead_seconds * rate, seen + 2 * rate)
  approach = Approach(common, noticed, direction, rate, threshold)
  if approach.only_drifts_until(noticed)
      and later_break(recording, regions, members, jump, threshold) is some(sample) {
    return Start { sample, by_arrivals, is_timed: true }
  }

  corner = corner_of(common, noticed, seen, direction, rate) else return usual
  is_sound = usual.is_timed
    and were_calm(recording, members, min(by_arrivals, corner), direction)
    and if by_arrivals < corner {
      not is_only_swing(common, timing, corner, rate)
        and not (jump.is_past_kicks and rises_first(common, by_arrivals, corner, direction))
    } else {
      not is_late(common, by_arrivals, corner, direction, rate)
    }

  off_course = if is_sound {
    by_arrivals
  } else {
    lead_in(common, corner, direction, rate) else corner
  }

  past_drift = if is_sound and by_arrivals < corner {
    stations = timing.arrivals.map(it => {
      own = average(recording, [it.station], common.first, common.end())
      Approach(own, noticed, direction, rate, threshold)
    })

    first_past_drift(stations, timing, approach, corner)
  } else {
    approach.start_past_drift(off_course, corner, narrowest_band_hertz)
  }

  sample = if approach.breaks_at(past_drift) { past_drift } else { off_course }
  Start { sample, by_arrivals, is_timed: true }
}

// A trip that spreads begins at its first station, however little that moves the common frequency.
// But that station was only swinging if another went the other way, or they all bend at the corner.
// There's one of `stations` for each arrival.
fn first_past_drift(stations: [Approach], timing: Timing, common: Approach, corner: Int) -> Int {
  band = timing.band_hertz
  var first = corner
  for i, arrival in timing.arrivals {
    first = min(first, stations[i].start_past_drift(arrival.sample - 1, corner, band))
  }

  is_swing = stations.any(it => it.swings_back(common, first, corner))
    or stations.all(it => it.bends_with(common, first, corner))
  if is_swing and common.is_slow(first, corner) { corner } else { first }
}

// A swing that cancels can make a drift grid-wide. A trip in its time then breaks after it's
// noticed.
fn later_break(
  recording: Recording,
  regions: [Region],
  members: [Int],
  jump: Disturbance,
  threshold: Threshold,
) -> Int? {
  (noticed, direction, rate) = (jump.first_sample, jump.sighting.direction, recording.rate)
  common = common_frequency(
    recording,
    regions,
    members,
    noticed - lead_seconds * rate,
    jump.quiet_from(rate),
  )
  approach = Approach(common, noticed, direction, rate, threshold)
  jumped = try approach.first_jump(noticed, jump.last_sample)
  corner = try corner_of(common, jumped, jumped, direction, rate)
  if corner >= noticed and approach.breaks_at(corner) { corner } else { none }
}

// A fall that gathers pace may have left a course that was plainly level some time before its
// corner.
fn lead_in(common: Trace, corner: Int, direction: Direction, rate: Rate) -> Int? {
  samples = plainly_level_seconds * rate
  last_level = try common.points(corner - jump_seconds * rate, corner).last_where(it => {
    common.at(it.sample - samples) is not none and was_level(common, it.sample, samples)
  })

  is_falling = (try common.fallen(last_level.sample, corner, direction)) > narrowest_band_hertz
  if is_falling { last_level.sample } else { none }
}

// The stations began to move against one another before the corner, and it all canceled.
fn is_only_swing(common: Trace, timing: Timing, corner: Int, rate: Rate) -> Bool {
  timing.first_against is some(sample) and sample <= corner and was_level(common, corner, rate)
}

// Some stations fell from the start, but the common frequency went up before it came down.
fn rises_first(common: Trace, start: Int, corner: Int, direction: Direction) -> Bool {
  common.points(start, corner).any(it => {
    common.fallen(start, it.sample, direction) is some(hertz) and hertz < -well_off_course_hertz
  })
}

// A station's course takes in the readings' first second, even if the fall began in it.
fn is_late(common: Trace, start: Int, corner: Int, direction: Direction, rate: Rate) -> Bool {
  corner < rate or (common.fallen(corner, start, direction) else 0.0) > well_off_course_hertz
}

// In the lead up to a sample, no station went against the fall, as one does in a swing or a rise.
fn were_calm(recording: Recording, members: [Int], until: Int, direction: Direction) -> Bool {
  rate = recording.rate
  members.all(station => {
    own = average(recording, [station], until - lead_seconds * rate, until + 1)
    well_off = whole_microhertz(well_off_course_hertz).to_int_clamped()
    least = max(well_off, noise_jump_at(recording.stations[station])) + 1
    for seconds in 0..=lead_seconds - jump_seconds {
      end = until - seconds * rate
      if turns_back(own.points(end - jump_seconds * rate, end), direction, least) { return false }
    }

    true
  })
}

// Where the frequency takes up half of the pace that it has in its steepest second. The fall was
// first `noticed`, and most widely `seen`, as a jump. It's none unless the corner is plain.
pub fn corner_of(common: Trace, noticed: Int, seen: Int, direction: Direction, rate: Rate) -> Int? {
  (steepest, pace) = try common.points(noticed, seen + rate)
    .filter_map(it => (it.sample, try common.fallen(it.sample - rate, it.sample, direction)))
    .max_by(it => it.1)
  if pace < narrowest_band_hertz { return none }

  // A pause of half a second ends the search, since what came before that was something else.
  (per_sample, half_second) = (pace / 2.0 / F64(rate), rate / 2)
  var corner = steepest
  for sample in reverse noticed - look_back_seconds * rate..steepest {
    if sample < min(corner - half_second, steepest - rate) { break }
    hertz = common.fallen(sample, corner, direction) else continue
    if hertz > per_sample * F64(corner - sample) { corner = sample }
  }

  if common.at(corner - needed_before_corner(rate)) is none or common.at(corner + 1) is none {
    return none
  }

  // If it had gone as fast before, this may only be one stroke of a swing.
  has_gone_as_fast = common.points(corner - look_back_seconds * rate, corner).any(it => {
    common.fallen(it.sample - half_second, it.sample, direction) is some(hertz)
      and hertz > per_sample * F64(half_second)
  })

  if has_gone_as_fast and not was_level(common, corner, rate) { none } else { corner }
}

// Whether it kept within the narrowest band for so many samples.
fn was_level(common: Trace, until: Int, samples: Int) -> Bool {
  common.reach(until - samples, until) <= narrowest_band_hertz
}
