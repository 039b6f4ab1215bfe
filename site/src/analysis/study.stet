// Everything that's measured about one disturbance.
import ../readings/recording { Recording }
import ./arrivals { time_arrivals }
import ./disturbances { Disturbance }
import ./fall { Fall, measure_fall }
import ./gaps { Gap, first_long_gap, longest_short_gap }
import ./members { LeftOut, common_of, has_readings, left_out_of }
import ./ranking { Ranked, rank }
import ./swings { Mode, Swings, find_swings }
import ./trace { Trace }

// The common frequency is followed from a little before a disturbance for this long, or until the
// next grid-wide one.
pub const lead_seconds = 10
const longest_recovery_seconds = 15 * 60

pub data Study {
  disturbance: Disturbance,
  // Times are counted from here. For a grid-wide disturbance it's the sample before the first
  // arrival, and for others the one at which it was noticed.
  onset: Int,
  // The stations whose average is the common frequency.
  members: List<Int>,
  left_out: List<LeftOut>,
  common: Trace,
  // Only a grid-wide disturbance has a fall and arrivals, and one station's jump has no swings.
  fall: Fall? = none,
  // Each station's first long gap that may have moved the lowest point.
  gaps: List<Gap> = [],
  arrivals: List<Ranked> = [],
  band_hertz: F64 = 0.0,
  swings: Swings? = none,
}

pub fn Study.modes(self) -> List<Mode> { @swings?.modes else [] }

pub fn study(recording: Recording, disturbances: [Disturbance], position: Size) -> Study {
  disturbance = disturbances[position]
  from = disturbance.first_sample - lead_seconds * recording.rate
  to = end_of(recording, disturbance, disturbances[position + 1..])
  left_out = left_out_of(recording, disturbance, from, to)
  members =
    recording.every_station().filter(station => not left_out.any(it => it.station == station))
  var result = Study {
    disturbance,
    onset: disturbance.first_sample,
    members,
    left_out,
    common: common_of(recording, members, from, to, disturbances[position + 1..]),
  }

  if disturbance.sighting.scope == :grid_wide { result.measure(recording) }
  if disturbance.sighting.scope != :one_station {
    result.swings = find_swings(recording, members, result.onset)
  }

  result
}

fn end_of(recording: Recording, disturbance: Disturbance, later: [Disturbance]) -> Int {
  latest = disturbance.first_sample + longest_recovery_seconds * recording.rate
  next = later.first_where(it => it.sighting.scope == :grid_wide) else return latest
  min(latest, next.first_sample - lead_seconds * recording.rate)
}

fn Study.measure(edit self, recording: Recording) {
  direction = @disturbance.sighting.direction
  timing =
    time_arrivals(recording, @stations_to_time(recording), @disturbance.first_sample, direction)
  @arrivals = rank(timing.arrivals)
  @band_hertz = timing.band_hertz
  @onset = (@arrivals.first()?.arrival.sample else @disturbance.first_sample) - 1
  through = @disturbance.quiet_from(recording.rate)
  @fall = measure_fall(@common, @onset, through, direction, recording.rate)
  @gaps = recording.every_station().filter_map(station => @gap_at(recording, station))
}

// A member's gap matters if it's in the stretch that was searched. A gap can also be why a station
// isn't a member, unless the station was silent throughout.
fn Study.gap_at(self, recording: Recording, station: Int) -> Gap? {
  searched_through = try @fall?.searched_through
  judged_until = @disturbance.first_sample + lead_seconds * recording.rate - 1
  (from, through) = match @left_out.first_where(it => it.station == station)?.reason {
    none => (@onset + 1, searched_through)
    some(:no_readings) if has_readings(recording, station, @common.first, @common.end()) =>
      (@disturbance.sighting.sample, @disturbance.sighting.sample)
    some(:saw_nothing) => (judged_until, judged_until)
    else => return none
  }

  longest = longest_short_gap(recording.rate)
  Gap {
    station,
    first_sample: try first_long_gap(recording.stations[station], from, through, longest),
  }
}

// A glitch only spoils an arrival if it comes first. The station nearest a trip often spikes as
// the trip reaches it, and that's the very one whose arrival matters most.
fn Study.stations_to_time(self, recording: Recording) -> List<Int> {
  earliest = @disturbance.first_sample - recording.rate
  late_glitches = @left_out.filter(it => it.reason is :glitched(sample) and sample >= earliest)
  (@members + late_glitches.map(it => it.station)).sorted()
}
