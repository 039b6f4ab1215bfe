// Which stations make up a disturbance's common frequency, and for how long.
import ../readings/recording { Recording }
import ./arrivals { calm_ends_seconds_before }
import ./disturbances { Disturbance }
import ./durations { lead_seconds }
import ./glitches { first_glitch }
import ./parting { Watched, until_parting }
import ./sighting { jump_seconds }
import ./swings { fitted_seconds, settling_seconds }
import ./trace { average }

// Why a station isn't part of the common frequency.
pub type Reason =
  | no_readings
  | saw_nothing
  | glitched(sample: Int)
  | parted(sample: Int)
  | jumped_alone

pub data LeftOut { key station: Int, reason: Reason }

pub fn members_of(recording: Recording, left_out: [LeftOut]) -> List<Int> {
  claim every station in result {
    every it in left_out { it.station != station }
  }

  recording.every_station().filter(station => not left_out.any(it => it.station == station))
}

// The members that don't last from `from` until just before `to`, in the order in which they go.
// A meter that jumps by itself or leaves the others later on is dropped from then on, or it could
// pass for the lowest point or the recovery. The swings have died down by then, so the average
// doesn't miss it.
pub fn dropped_of(
  recording: Recording,
  disturbance: Disturbance,
  members: [Int],
  from: Int,
  to: Int,
  later: [Disturbance],
) -> List<Watched> {
  watched = members.map(station => Watched {
    station,
    until: own_jump(recording, station, from, to, later) else to,
  })

  leavers = while_with_the_others(recording, disturbance, watched).filter(it => it.until < to)
  var dropped = List<Watched>()
  for leaver in leavers.sorted_by(it => it.until) {
    sample = max(leaver.until, from)

    // Noise can have every station listed in turn, so it takes a glitch to drop the last one.
    until = if dropped.size + 1 < members.size {
      sample
    } else {
      first_glitch(recording, leaver.station, sample, to) else break
    }

    dropped.push(Watched { station: leaver.station, until })
  }

  dropped
}

// When a station's first jump of its own may have begun. One that's under the threshold, or that
// comes during another disturbance, isn't listed, so it's looked for as a glitch too.
fn own_jump(recording: Recording, station: Int, from: Int, to: Int, later: [Disturbance]) -> Int? {
  listed: read Disturbance? = later.first_where(it => {
    it.first_sample < to and it.sighting.scope == :one_station and it.sighting.along.has(station)
  })

  began = listed.map(it => max(it.first_sample - jump_seconds * recording.rate, from))
  first_glitch(recording, station, from, began else to) else began
}

pub fn left_out_of(
  recording: Recording,
  disturbance: Disturbance,
  from: Int,
  to: Int,
) -> List<LeftOut> {
  fit_end = disturbance.first_sample + (settling_seconds + fitted_seconds) * recording.rate

  // A glitch that comes while the stations may still be swinging keeps its station out altogether.
  watch_end = min(to, max(disturbance.quiet_from(recording.rate), fit_end))
  faulty = recording.every_station().filter_map(station => {
    LeftOut {
      station,
      reason: try reason_to_leave_out(recording, disturbance, station, from, watch_end),
    }
  })

  if disturbance.sighting.scope != :grid_wide { return faulty }
  watched = members_of(recording, faulty).map(station => Watched { station, until: watch_end })
  with_namers = while_with_the_namers(recording, disturbance, watched)
  parted = while_with_the_others(recording, disturbance, with_namers)
    .filter(it => it.until < watch_end)
    .map(it => LeftOut { station: it.station, reason: :parted(it.until) })
  (faulty + parted).sorted_by(it => it.station)
}

// With regions, a few stations can name a disturbance, and the rest mustn't outvote them. So each
// of the rest is first set against those alone, which are trusted, as there may be only one left.
fn while_with_the_namers(
  recording: Recording,
  disturbance: Disturbance,
  watched: [Watched],
) -> List<Watched> {
  if disturbance.sighting.shares is none { return watched }
  along = disturbance.sighting.along
  namers = watched.filter(it => along.has(it.station))
  watched.map(it => {
    if namers.has(it) { return it }
    var compared: List<Watched> = [it]
    compared.extend(namers)
    while_with_the_others(recording, disturbance, compared, trusted: along)[0]
  })
}

// The same stations, each only until it parts from the others.
fn while_with_the_others(
  recording: Recording,
  disturbance: Disturbance,
  watched: [Watched],
  trusted: [Int] = [],
) -> List<Watched> {
  (noticed, rate) = (disturbance.first_sample, recording.rate)
  until_parting(
    recording,
    watched,
    noticed - lead_seconds * rate,
    noticed - calm_ends_seconds_before * rate,
    trusted,
  )
}

fn reason_to_leave_out(
  recording: Recording,
  disturbance: Disturbance,
  station: Int,
  from: Int,
  to: Int,
) -> Reason? {
  sighting = disturbance.sighting
  if sighting.scope == :one_station {
    has_company = sighting.reporting > 1
    return if has_company and sighting.witnesses().has(station) { :jumped_alone } else { none }
  }

  (earlier, later) = (sighting.sample - recording.rate, sighting.sample + recording.rate)
  if not has_readings(recording, station, earlier, later) { return :no_readings }
  if first_glitch(recording, station, from, to) is some(sample) { return :glitched(sample) }
  if sighting.scope == :grid_wide and not has_moved(recording, station, disturbance) {
    return :saw_nothing
  }

  none
}

pub fn has_readings(recording: Recording, station: Int, from: Int, to: Int) -> Bool {
  own = average(recording, [station], from, to)
  not own.points(own.first, own.end()).is_empty()
}

// A station that was slow to feel the disturbance still counts. One that's stuck, or cut off from
// the rest, would water the fall down, and it's known by moving under a quarter as far as is
// typical.
fn has_moved(recording: Recording, station: Int, disturbance: Disturbance) -> Bool {
  reaches =
    disturbance.sighting.along.map(other => reach_of(recording, other, disturbance)).sorted()
  reach_of(recording, station, disturbance) >= reaches[reaches.size / 2] / 4.0
}

fn reach_of(recording: Recording, station: Int, disturbance: Disturbance) -> F64 {
  (noticed, lead) = (disturbance.first_sample, lead_seconds * recording.rate)
  (from, to) = (noticed - lead, noticed + lead)
  average(recording, [station], from, to).reach(from, to - 1)
}
