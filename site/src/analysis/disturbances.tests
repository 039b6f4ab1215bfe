import random
import ../readings/signals {
  hiss, only_at, pulse, record, ringing, six_in_regions, trip, wide_swing,
}
import ./sighting { Scope }

// Each disturbance's first sample, its scope and the stations that saw it.
fn found_in(recording: Recording) -> List<(Int, Scope, List<Int>)> {
  find_disturbances(recording, 20_000)
    .map(it => (it.first_sample, it.sighting.scope, it.sighting.witnesses()))
}

test "a steady grid, a slow drift and an empty recording have no disturbances" {
  expect found_in(record(3, 100, (_, time) => -5.0 * time)) == []
  expect found_in(record(3, 0, (_, _) => 0.0)) == []
  expect found_in(record(0, 10, (_, _) => 0.0)) == []
}

test "a trip that spreads from station to station is one grid-wide disturbance" {
  // The second station is 20 mHz down at 30.5 + 0.4 s, and that makes a majority.
  recording = record(3, 200, (station, time) => trip(time - 30.0 - 0.5 * F64(station)))
  expect found_in(recording) == [(309, :grid_wide, [0, 1, 2])]
}

test "a lost load is a rise" {
  found = find_disturbances(record(2, 200, (_, time) => -trip(time - 30.0)), 20_000)
  expect found.map(it => it.sighting.direction) == [:rise]
}

test "a spike at one station is one disturbance, and the station's own" {
  recording =
    record(3, 100, (station, time) => only_at(station, 1, pulse(time, 30.0, 30.1, -400.0)))
  expect found_in(recording) == [(300, :one_station, [1])]
}

test "spikes at two stations a sample apart aren't taken for one event" {
  recording =
    record(2, 100, (station, time) => pulse(time - 0.1 * F64(station), 30.0, 30.1, -400.0))
  expect found_in(recording) == [(300, :one_station, [0]), (301, :one_station, [1])]
}

test "a gap in the readings isn't a jump" {
  expect found_in(record(3, 100, (_, time) => pulse(time, 30.0, 40.0, F64.nan()))) == []
}

test "a meter that jumps all day hides no trip" {
  recording = record(4, 400, (station, time) => {
    trip(time - 100.0) + trip(time - 300.0) + only_at(station, 3, 80.0 * ringing(time, 1.3, 0.0))
  })

  expect found_in(recording).map(it => (it.0, it.1))
    == [(23, :one_station), (1004, :grid_wide), (3004, :grid_wide)]
}

test "grid-wide swings that outlast the first minute belong to their trip" {
  recording = record(4, 400, (station, time) => {
    side = if station == 0 { 3.0 } else { -1.0 }
    trip(time - 30.0) + side * 30.0 * ringing(time - 30.0, 4.0, 0.006)
  })

  expect found_in(recording).map(it => it.1) == [:grid_wide]
}

test "two stations of five swinging against each other are regional" {
  recording = record(5, 100, (station, time) => {
    swing = 30.0 * ringing(time - 30.0, 2.0, 0.1)
    only_at(station, 1, swing) - only_at(station, 4, swing)
  })

  expect found_in(recording) == [(303, :regional, [1, 4])]
}

test "whatever one station does, nothing is grid-wide" (readings: List<i16>) {
  recording = record(each(1, 2, 5), 20, (station, time) => {
    only_at(station, 0, F64(readings.get((time * 4.0).to_int_clamped()) else 0))
  })

  expect found_in(recording).all(it => it.1 == :one_station and it.2 == [0])
}

test "one station's return from a spike isn't a jump that another station's spike can join" {
  (first, second) = (each(100.0, -100.0), each(100.0, -100.0))
  recording = record(3, 200, (station, time) => {
    only_at(station, 0, pulse(time, 100.0, 100.1, first))
      + only_at(station, 1, pulse(time, 102.0, 102.1, second))
  })

  expect found_in(recording) == [(1000, :one_station, [0]), (1020, :one_station, [1])]
}

test "nor is it when the readings that would show the spike's start are missing" {
  (at, blank_from, blank_to) = each((0.5, 0.0, 0.0), (30.0, 20.0, 30.0), (30.0, 30.1, 32.0))
  recording = record(3, 60, (station, time) => {
    own = pulse(time, at, at + 0.1, 100.0) + pulse(time, blank_from, blank_to, F64.nan())
    only_at(station, 0, own) + only_at(station, 1, pulse(time, at + 2.0, at + 2.1, -100.0))
  })

  expect found_in(recording).all(it => it.1 == :one_station)
}

type Tenths = Int where 1 <= it <= 10
type Pause = Int where 0 <= it <= 25
type Drift = Int where -9 <= it <= 9

// It begins `pause` after the one before has ended. The times are in tenths of a second.
data Spike { pause: Pause, length: Tenths, size: u8, direction: Direction }

test "spikes that take turns are each one station's own, even as the grid drifts" (
  ayr: Spike,
  bude: Spike,
  crewe: Spike,
  millihertz_per_second: Drift,
) {
  rate = each(10, 30)
  var recording = record(3, 20, (_, time) => F64(millihertz_per_second) * time, rate: rate)
  var expected = List<(Int, Scope, List<Int>)>(), ended = 5 * rate
  for station, spike in [ayr, bude, crewe] {
    first = ended + spike.pause * rate / 10
    ended = first + spike.length * rate / 10
    microhertz = (40 + 5 * Int(spike.size)) * if spike.direction == :fall { -1000 } else { 1000 }
    for sample in first..ended {
      recording.stations[station].readings[sample] += i32(microhertz)
    }

    expected.push((first, :one_station, [station]))
  }

  expect found_in(recording) == expected
}

test "a step that takes almost 2 s to reach the next station is still grid-wide" (delay: u8) {
  tenths = Int(delay) % 20
  recording = record(2, 60, (station, time) => {
    pulse(time, 30.0 + F64(station * tenths) / 10.0, 60.0, -100.0)
  })

  expect found_in(recording) == [(300 + tenths, :grid_wide, [0, 1])]
}

test "a lasting swing of any period isn't taken for a train of spikes" {
  period = each(0.6, 0.8, 1.3, 1.6, 3.0, 4.0, 6.0)
  recording = record(5, 200, (station, time) => {
    swing = min(time / 2.0, 25.0) * ringing(time, period, 0.0)
    only_at(station, 1, swing) - only_at(station, 4, swing)
  })

  found = find_disturbances(recording, 20_000)
  expect found.map(it => it.sighting.scope) == [:regional] and found[0].last_sample > 1950
}

type StationNumber = Int where 0 <= it < 3

// From `at` seconds on, a station reads 100 mHz lower or higher.
data Step { station: StationNumber, at: u8, direction: Direction }

test "whenever most stations step the same way within 2 s, a grid-wide disturbance covers it" (
  steps: List<Step>,
) {
  set_time_limit(120s)

  // Each station takes only the first of its steps in any 5 s, so none of them makes a spike.
  var taken = List<Step>()
  for step in steps {
    at = 5 + step.at % 16 * 10 + step.at / 16 % 3
    is_apart = taken.all(it => it.station != step.station or (Int(it.at) - Int(at)).abs() > 5)
    if is_apart { taken.push(Step { ..step, at }) }
  }

  recording = record(3, 165, (station, time) => {
    taken
      .filter(it => it.station == station and F64(it.at) <= time)
      .sum(it => 100.0 * it.direction.sign())
  }, rate: 5)

  found = find_disturbances(recording, 20_000).filter(it => it.sighting.scope == :grid_wide)
  moments = taken
    .filter(step => taken.any(other => {
      other.station != step.station
        and other.direction == step.direction
        and 0 <= Int(step.at) - Int(other.at) < 2
    }))
    .map(step => 5 * Int(step.at))

  expect moments.all(moment => found.any(it => it.first_sample <= moment <= it.last_sample))
  expect found.all(it => moments.has(it.first_sample))
}

// After a trip, Ayr and Bude swing for good. The others step in turn at 200 s, `apart` samples
// apart.
fn steps_amid_swinging(steppers: Int, apart: Int) -> Recording {
  record(6, 230, (station, time) => {
    swing = [30.0, -30.0, 0.0, 0.0, 0.0, 0.0][station] * ringing(time - 20.0, 3.0, 0.0)
    height = if 2 <= station < 2 + steppers { [80.0, -80.0][station % 2] } else { 0.0 }
    trip(time - 20.0)
      + swing
      + pulse(time, 200.0 + F64((station - 2) * apart) / 10.0, 230.0, height)
  })
}

test "a trip's lasting swings are listed once, however many other stations jump during them" {
  // The trip's time is up at 90.4 s, and the swing's next jump is at 91 s.
  expect found_in(steps_amid_swinging(each(0..5), each(0..4)))[1..] == [(910, :regional, [0, 1])]
}

// The first `count` of six stations are North, with 100 GW·s, and the rest are South.
fn regions_with(count: Int, south: F64) -> List<Region> {
  stations = List.filled_by(6, station => station)
  [
    Region { name: "North", inertia: 100.0, stations: stations[..count] },
    Region { name: "South", inertia: south, stations: stations[count..] },
  ]
}

// Each station has the trip so many times over, so one with -1 rises.
fn sightings_of(sizes: [F64], regions: [Region]) -> List<(Scope, Direction, List<Int>)> {
  recording = record(6, 150, (station, time) => sizes[station] * trip(time - 20.0))
  find_disturbances(recording, 20_000, regions)
    .map(it => (it.sighting.scope, it.sighting.direction, it.sighting.along))
}

test "with regions, a jump is grid-wide the way that the inertia goes, though most stations don't" {
  sizes = [-1.0, -1.0, -1.0, -1.0, 1.0, 1.0]
  expect sightings_of(sizes, []) == [(:grid_wide, :rise, [0, 1, 2, 3])]
  expect sightings_of(sizes, regions_with(4, 301.0)) == [(:grid_wide, :fall, [4, 5])]
  expect sightings_of(sizes, regions_with(4, 300.0)) == [(:regional, :rise, [0, 1, 2, 3])]
}

test "a heavy region's only meter isn't grid-wide until another station jumps its way" {
  regions = regions_with(5, 10_000.0)
  expect sightings_of([0.0, 0.0, 0.0, 0.0, 0.0, 1.0], regions) == [(:one_station, :fall, [5])]
  expect sightings_of([-1.0, 0.0, 0.0, 0.0, 0.0, 1.0], regions) == [(:regional, :fall, [5])]
  expect sightings_of([1.0, 0.0, 0.0, 0.0, 0.0, 1.0], regions) == [(:grid_wide, :fall, [0, 5])]
}

// A plain model of the majority by inertia, in sixtieths of the inertias' own unit. A move is -1, 0
// or 1, or else none for a station with no readings.
fn way_by_inertia(moves: [Int?], homes: [Int], inertias: [Int]) -> Direction? {
  var left = 0, total = 0
  for station, move in moves {
    way = move else continue
    peers =
      List.filled_by(6, it => it).count(it => homes[it] == homes[station] and moves[it] is not none)
    share = 60 * inertias[homes[station]] / peers
    left += way * share
    total += share
  }

  if 2 * left > total and moves.count(it => it == 1) >= 2 { return :rise }
  if -2 * left > total and moves.count(it => it == -1) >= 2 { :fall } else { none }
}

test "with any regions, a step is grid-wide just when a plain model says so" (seed: Int) {
  var rng = random.new(seed)
  (homes, tenths) =
    (List.filled_by(6, _ => rng.below(3)), List.filled_by(3, _ => rng.between(1, 6)))
  lean = if rng.chance(0.5) { 1 } else { -1 }
  moves: List<Int?> = List.filled_by(
    6,
    _ => [some(lean), some(lean), some(lean), some(-lean), some(0), none][rng.below(6)],
  )
  recording = record(6, 12, (station, time) => {
    pulse(time, 6.0, 12.0, 100.0 * F64(moves[station] else return F64.nan()))
  }, rate: 5)

  regions = List.filled_by(3, home => Region {
    name: "{home}",
    inertia: F64(tenths[home]) / 10.0,
    stations: recording.every_station().filter(station => homes[station] == home),
  })

  found = find_disturbances(recording, 20_000, regions)
  expect found.size == if moves.any(it => it == 1 or it == -1) { 1 } else { 0 }
  expect found.first_where(it => it.sighting.scope == :grid_wide)?.sighting.direction
    == way_by_inertia(moves, homes, tenths)
}

fn scopes_in(recording: Recording, regions: [Region] = six_in_regions) -> List<Scope> {
  find_disturbances(recording, 20_000, regions).map(it => it.sighting.scope)
}

test "a noisy swing that cancels and lasts ten minutes is one regional disturbance" {
  noise = each(0.3, 1.0)
  expect [Scope.regional] == scopes_in(record(6, 620, (station, time) => {
    wide_swing(station, time - 20.0, fading: 0.0) + noise * hiss(station, time)
  }))
}

test "a light region's wide swing that cancels is regional, though it moves the heavy one" {
  meters = 6 * each(0..10)
  recording = record(6, 150, (station, time) => {
    [88.0, 84.0, 76.0, 72.0, -17.0, -15.0][station] * wide_swing(0, time - 20.0) / 44.0
      + 0.1 * hiss(meters + station, time)
  })

  expect scopes_in(recording, regions_with(4, 500.0)) == [:regional]
}

test "no swing that cancels is grid-wide, whatever its noise and its short gaps" (seed: Int) {
  var rng = random.new(seed)
  (south, height) = (100.0 + 500.0 * rng.float(), 25.0 + 100.0 * rng.float())
  (period, noise) = (2.5 + 3.0 * rng.float(), rng.float())

  // A gap of up to 0.2 s may begin at every third sample, at all of a region's stations.
  gaps = List.filled_by(200, _ => if rng.chance(0.2) { rng.between(1, 2) } else { 0 })
  recording = record(6, 30, (station, time) => {
    sample = (10.0 * time).round().to_int_clamped()
    if sample % 3 < gaps[sample / 3 * 2 + station / 4] { return F64.nan() }
    side = if station < 4 { 1.0 } else { -100.0 / south }
    side * height * ringing(time - 10.0, period, 0.0) + noise * rng.normal()
  })

  expect not scopes_in(recording, regions_with(4, south)).has(:grid_wide)
}

test "with regions, the weighted frequency has to move by over half the threshold" {
  // South's step moves it by 20 mHz, and Ayr's takes a twelfth of its own size off that.
  (ayr, scope) = each((119.999, Scope.grid_wide), (120.0, Scope.regional))
  way = each(1.0, -1.0)
  expect [scope] == scopes_in(record(6, 12, (station, time) => {
    pulse(time, 6.0, 12.0, way * [-ayr, 0.0, 0.0, 0.0, 30.0, 30.0][station])
  }))
}

// Ayr and Bude swing against each other from `at` seconds, for three times `lasting`.
data Bout { at: u8, lasting: u8 }

test "whenever two stations jump, it's in a listed disturbance's time, and none is listed twice" (
  first: Bout,
  second: Bout?,
  trip_at: u8,
  later_trip: u8?,
) {
  set_time_limit(120s)
  bouts = [some(first), second].filter_map(it => it)
  recording = record(5, 400, (station, time) => {
    is_swinging = bouts.any(it => 0.0 <= time - F64(it.at) < 3.0 * F64(it.lasting))
    swing = if is_swinging { 60.0 * ringing(time, 3.0, 0.0) } else { 0.0 }
    trip(time - 10.0 - F64(trip_at))
      + (later_trip.map(it => trip(time - 100.0 - F64(it))) else 0.0)
      + [swing, -swing, 0.0, 0.0, 0.0][station]
  }, rate: 5)

  // A disturbance takes in the 3 s before it, and the 10 s after its last sample.
  found = find_disturbances(recording, 20_000).filter(it => it.sighting.scope != :one_station)
  for sample in 0..recording.sample_count {
    if Sighting(recording, sample, :fall, 20_000).scope == :one_station { continue }
    expect found.any(it => it.first_sample - 15 <= sample <= it.last_sample + 50)
  }

  for next in 1..found.size {
    if found[next].sighting.scope == :grid_wide { continue }
    expect found[next].first_sample > found[next - 1].last_sample + 50
  }
}
