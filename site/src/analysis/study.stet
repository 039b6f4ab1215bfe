// Everything that's measured about one disturbance.
import ../readings/recording { Recording }
import ./arrivals { time_arrivals }
import ./disturbances { Disturbance }
import ./fall { Fall, measure_fall }
import ./gaps { Gap, first_long_gap, longest_short_gap }
import ./glitches { first_glitch }
import ./ranking { Ranked, rank }
import ./sighting { jump_seconds }
import ./swings { Mode, Swings, find_swings, fitted_seconds, settling_seconds }
import ./trace { Trace, average, common_frequency }

// The common frequency is followed from a little before a disturbance for this long, or until the
// next grid-wide one.
const lead_seconds = 10
const longest_recovery_seconds = 15 * 60

// Why a station isn't part of the common frequency.
pub type Reason = no_readings | saw_nothing | glitched(sample: Int) | jumped_alone
pub data LeftOut { key station: Int, reason: Reason }

pub data Study {
  disturbance: Disturbance,
  // Times are counted from here. For a grid-wide disturbance it's the sample before the first
  // arrival, and for others the one at which it was noticed.
  onset: Int,
  // The stations whose average is the common frequency.
  members: List<Int>,
  left_out: List<LeftOut>,
  common: Trace,
  // Only a grid-wide disturbance has a fall and arrivals, and one station's jump has no swings.
  fall: Fall? = none,
  // Each station's first long gap that may have moved the lowest point.
  gaps: List<Gap> = [],
  arrivals: List<Ranked> = [],
  band_hertz: F64 = 0.0,
  swings: Swings? = none,
}

pub fn Study.modes(self) -> List<Mode> { @swings?.modes else [] }

pub fn study(recording: Recording, disturbances: [Disturbance], position: Size) -> Study {
  disturbance = disturbances[position]
  from = disturbance.first_sample - lead_seconds * recording.rate
  to = end_of(recording, disturbance, disturbances[position + 1..])
  left_out = left_out_of(recording, disturbance, from, to)
  members =
    recording.every_station().filter(station => not left_out.any(it => it.station == station))
  var result = Study {
    disturbance,
    onset: disturbance.first_sample,
    members,
    left_out,
    common: common_of(recording, members, from, to, disturbances[position + 1..]),
  }

  if disturbance.sighting.scope == :grid_wide { result.measure(recording) }
  if disturbance.sighting.scope != :one_station {
    result.swings = find_swings(recording, members, result.onset)
  }

  result
}

fn end_of(recording: Recording, disturbance: Disturbance, later: [Disturbance]) -> Int {
  latest = disturbance.first_sample + longest_recovery_seconds * recording.rate
  next = later.first_where(it => it.sighting.scope == :grid_wide) else return latest
  min(latest, next.first_sample - lead_seconds * recording.rate)
}

// A meter that jumps by itself later on is dropped from then on, or it could pass for the lowest
// point or the recovery. The swings have died down by then, so the average doesn't miss it.
fn common_of(
  recording: Recording,
  members: [Int],
  from: Int,
  to: Int,
  later: [Disturbance],
) -> Trace {
  var common = common_frequency(recording, members, from, to)
  var sound: List<Int> = members
  jumps = members.filter_map(station => (try own_jump(recording, station, common, later), station))
  for (sample, jumper) in jumps.sorted() {
    // Noise can have every station listed in turn, so it takes a glitch to drop the last one.
    dropped_at = if sound.size > 1 {
      sample
    } else {
      first_glitch(recording, jumper, sample, to) else break
    }

    sound.retain(station => station != jumper)
    common.continue_with(common_frequency(recording, sound, dropped_at, to))
  }

  common
}

// When a station's first jump of its own may have begun. One that's under the threshold, or that
// comes during another disturbance, isn't listed, so it's looked for as a glitch too.
fn own_jump(recording: Recording, station: Int, common: Trace, later: [Disturbance]) -> Int? {
  listed: read Disturbance? = later.first_where(it => {
    it.first_sample < common.end()
      and it.sighting.scope == :one_station
      and it.sighting.along.has(station)
  })

  began = listed.map(it => max(it.first_sample - jump_seconds * recording.rate, common.first))
  first_glitch(recording, station, common.first, began else common.end()) else began
}

fn left_out_of(
  recording: Recording,
  disturbance: Disturbance,
  from: Int,
  to: Int,
) -> List<LeftOut> {
  fit_end = disturbance.first_sample + (settling_seconds + fitted_seconds) * recording.rate

  // A glitch that comes while the stations may still be swinging keeps its station out altogether.
  watch_end = min(to, max(disturbance.quiet_from(recording.rate), fit_end))
  recording.every_station().filter_map(station => {
    LeftOut {
      station,
      reason: try reason_to_leave_out(recording, disturbance, station, from, watch_end),
    }
  })
}

fn reason_to_leave_out(
  recording: Recording,
  disturbance: Disturbance,
  station: Int,
  from: Int,
  to: Int,
) -> Reason? {
  sighting = disturbance.sighting
  if sighting.scope == :one_station {
    has_company = sighting.reporting > 1
    return if has_company and sighting.witnesses().has(station) { :jumped_alone } else { none }
  }

  (earlier, later) = (sighting.sample - recording.rate, sighting.sample + recording.rate)
  if not has_readings(recording, station, earlier, later) { return :no_readings }
  if first_glitch(recording, station, from, to) is some(sample) { return :glitched(sample) }
  if sighting.scope == :grid_wide and not has_moved(recording, station, disturbance) {
    return :saw_nothing
  }

  none
}

fn has_readings(recording: Recording, station: Int, from: Int, to: Int) -> Bool {
  own = average(recording, [station], from, to)
  not own.points(own.first, own.end()).is_empty()
}

// A station that was slow to feel the disturbance still counts. One that's stuck, or cut off from
// the rest, would water the fall down, and it's known by moving under a quarter as far as is
// typical.
fn has_moved(recording: Recording, station: Int, disturbance: Disturbance) -> Bool {
  reaches =
    disturbance.sighting.along.map(other => reach_of(recording, other, disturbance)).sorted()
  reach_of(recording, station, disturbance) >= reaches[reaches.size / 2] / 4.0
}

fn reach_of(recording: Recording, station: Int, disturbance: Disturbance) -> F64 {
  (noticed, lead) = (disturbance.first_sample, lead_seconds * recording.rate)
  average(recording, [station], noticed - lead, noticed + lead).reach()
}

fn Study.measure(edit self, recording: Recording) {
  direction = @disturbance.sighting.direction
  timing =
    time_arrivals(recording, @stations_to_time(recording), @disturbance.first_sample, direction)
  @arrivals = rank(timing.arrivals)
  @band_hertz = timing.band_hertz
  @onset = (@arrivals.first()?.arrival.sample else @disturbance.first_sample) - 1
  through = @disturbance.quiet_from(recording.rate)
  @fall = measure_fall(@common, @onset, through, direction, recording.rate)
  @gaps = recording.every_station().filter_map(station => @gap_at(recording, station))
}

// A member's gap matters if it's in the stretch that was searched. A gap can also be why a station
// isn't a member, unless the station was silent throughout.
fn Study.gap_at(self, recording: Recording, station: Int) -> Gap? {
  searched_through = try @fall?.searched_through
  judged_until = @disturbance.first_sample + lead_seconds * recording.rate - 1
  (from, through) = match @left_out.first_where(it => it.station == station)?.reason {
    none => (@onset + 1, searched_through)
    some(:no_readings) if has_readings(recording, station, @common.first, @common.end()) =>
      (@disturbance.sighting.sample, @disturbance.sighting.sample)
    some(:saw_nothing) => (judged_until, judged_until)
    else => return none
  }

  longest = longest_short_gap(recording.rate)
  Gap {
    station,
    first_sample: try first_long_gap(recording.stations[station], from, through, longest),
  }
}

// A glitch only spoils an arrival if it comes first. The station nearest a trip often spikes as
// the trip reaches it, and that's the very one whose arrival matters most.
fn Study.stations_to_time(self, recording: Recording) -> List<Int> {
  earliest = @disturbance.first_sample - recording.rate
  late_glitches = @left_out.filter(it => it.reason is :glitched(sample) and sample >= earliest)
  (@members + late_glitches.map(it => it.station)).sorted()
}
