// Where the readings were too poor to bear out a fall's figures or its arrivals.
import ../readings/recording { Recording, whole_microhertz }
import ./arrivals { calm_ends_seconds_before }
import ./disturbances { Disturbance }
import ./durations { lead_seconds }
import ./fall { Fall }
import ./gaps { Gap, first_long_gap, longest_short_gap }
import ./kicks { Steadied }
import ./looks { SecondLook }
import ./members { has_readings }
import ./ranking { Ranked }
import ./spread { Reading, Spread, wide_spread }

// It goes by just the readings that the lowest point is the average of.
pub fn spread_at_extreme(look: SecondLook, steady: Steadied, fall: Fall) -> Spread? {
  sample = fall.extreme.sample
  readings = look.members
    .filter(station => not look.dropped.any(it => it.station == station and it.until <= sample))
    .filter_map(station => Reading { station, microhertz: try steady.microhertz(station, sample) })
  wide_spread(readings, whole_microhertz(fall.change_hertz().abs()).to_int_clamped())
}

// The members that have no arrival, and missed readings that may hide the first. That's the sample
// after `before_arrivals`, and one more would still be a tie.
pub fn unseen_of(
  recording: Recording,
  disturbance: Disturbance,
  members: [Int],
  arrivals: [Ranked],
  before_arrivals: Int,
) -> List<Int> {
  calm_end = disturbance.first_sample - calm_ends_seconds_before * recording.rate
  from = max(min(calm_end, before_arrivals), 0)
  members.filter(station => {
    not arrivals.any(row => row.arrival.station == station)
      and first_long_gap(recording.stations[station], from, before_arrivals + 2, 0) is not none
  })
}

pub fn gaps_of(recording: Recording, look: SecondLook, fall: Fall) -> List<Gap> {
  recording.every_station().filter_map(station => gap_at(recording, station, look, fall))
}

// A member's gap matters if it's in the stretch that was measured. A gap can also be why a station
// isn't a member, unless the station was silent throughout.
fn gap_at(recording: Recording, station: Int, look: SecondLook, fall: Fall) -> Gap? {
  (common, seen) = (look.common, look.jump.sighting.sample)
  judged_until = look.jump.first_sample + lead_seconds * recording.rate - 1
  (from, through) = match look.left_out.first_where(it => it.station == station)?.reason {
    none => (fall.onset + 1, fall.measured_through(common, recording.rate))
    some(:no_readings) if has_readings(recording, station, common.first, common.end()) =>
      (seen, seen)
    some(:saw_nothing) => (judged_until, judged_until)
    else => return none
  }

  longest = longest_short_gap(recording.rate)
  Gap {
    station,
    first_sample: try first_long_gap(recording.stations[station], from, through, longest),
  }
}
