import ../readings/signals { only_at, pulse, record, ringing, trip }
import ./sighting { Scope }

// Each disturbance's first sample, its scope and the stations that saw it.
fn found_in(recording: Recording) -> List<(Int, Scope, List<Int>)> {
  find_disturbances(recording, 20_000)
    .map(it => (it.first_sample, it.sighting.scope, it.sighting.witnesses()))
}

test "a steady grid, a slow drift and an empty recording have no disturbances" {
  expect found_in(record(3, 100, (_, time) => -5.0 * time)) == []
  expect found_in(record(3, 0, (_, _) => 0.0)) == []
  expect found_in(record(0, 10, (_, _) => 0.0)) == []
}

test "a trip that spreads from station to station is one grid-wide disturbance" {
  // The second station is 20 mHz down at 30.5 + 0.4 s, and that makes a majority.
  recording = record(3, 200, (station, time) => trip(time - 30.0 - 0.5 * F64(station)))
  expect found_in(recording) == [(309, :grid_wide, [0, 1, 2])]
}

test "a lost load is a rise" {
  found = find_disturbances(record(2, 200, (_, time) => -trip(time - 30.0)), 20_000)
  expect found.map(it => it.sighting.direction) == [:rise]
}

test "a spike at one station is one disturbance, and the station's own" {
  recording =
    record(3, 100, (station, time) => only_at(station, 1, pulse(time, 30.0, 30.1, -400.0)))
  expect found_in(recording) == [(300, :one_station, [1])]
}

test "spikes at two stations a sample apart aren't taken for one event" {
  recording =
    record(2, 100, (station, time) => pulse(time - 0.1 * F64(station), 30.0, 30.1, -400.0))
  expect found_in(recording) == [(300, :one_station, [0]), (301, :one_station, [1])]
}

test "a gap in the readings isn't a jump" {
  expect found_in(record(3, 100, (_, time) => pulse(time, 30.0, 40.0, F64.nan()))) == []
}

test "a meter that jumps all day hides no trip" {
  recording = record(4, 400, (station, time) => {
    trip(time - 100.0) + trip(time - 300.0) + only_at(station, 3, 80.0 * ringing(time, 1.3, 0.0))
  })

  expect found_in(recording).map(it => (it.0, it.1))
    == [(21, :one_station), (1004, :grid_wide), (3004, :grid_wide)]
}

test "swings that outlast the first minute belong to their trip" {
  recording = record(4, 400, (station, time) => {
    side = if station == 0 { 3.0 } else { -1.0 }
    trip(time - 30.0) + side * 30.0 * ringing(time - 30.0, 4.0, 0.006)
  })

  expect found_in(recording).map(it => it.1) == [:grid_wide]
}

test "two stations of five swinging against each other are regional" {
  recording = record(5, 100, (station, time) => {
    swing = 30.0 * ringing(time - 30.0, 2.0, 0.1)
    only_at(station, 1, swing) - only_at(station, 4, swing)
  })

  expect found_in(recording) == [(303, :regional, [1, 4])]
}

test "whatever one station does, nothing is grid-wide" (readings: List<i16>) {
  recording = record(each(1, 2, 5), 20, (station, time) => {
    only_at(station, 0, F64(readings.get((time * 4.0).to_int_clamped()) else 0))
  })

  expect found_in(recording).all(it => it.1 == :one_station and it.2 == [0])
}
