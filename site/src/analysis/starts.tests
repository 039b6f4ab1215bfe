// Draws trips whose start is known, with all sorts of things going on before them.
import random
import ../readings/recording { Recording }
import ../readings/roster { Region }
import ../readings/signals {
  curved_trip, only_at, record, ringing, six_in_regions, trip, wide_swing,
}
import ../warnings { under_figures }
import ./disturbances { find_disturbances }
import ./sighting { Direction }
import ./study { Study, study }

fn trip_study(recording: Recording, regions: [Region] = six_in_regions) -> Study {
  found = find_disturbances(recording, 20_000, regions)
  position = found.find_last_where(it => it.sighting.scope == :grid_wide) else panic("it's listed")
  study(recording, found, position, 20_000, regions)
}

fn start_of(recording: Recording, found: Study) -> F64 {
  recording.seconds_in(found.fall?.onset else panic("there's a fall"))
}

fn may_be_late(recording: Recording, found: Study) -> Bool {
  under_figures(recording, found, recording.rate).any(it => it.starts_with("The start may be late"))
}

test "whenever a swing that cancels began, a trip counts from its own start" (
  seed: Int,
  direction: Direction,
) {
  set_time_limit(120s)
  var rng = random.new(seed)
  (begins, period) = (20.0 - each(3.0, 20.0) * rng.float(), 1.0 + 5.0 * rng.float())
  height = (0.5 + rng.float()) * if rng.chance(0.5) { 1.0 } else { -1.0 }
  (size, noise) = (-direction.sign() * (0.6 + 2.0 * rng.float()), 0.3 * rng.float())

  // The readings end before a swing could be fitted, which keeps this quick.
  recording = record(6, 24, (station, time) => {
    size * curved_trip(time - 20.0)
      + height * wide_swing(station, time - begins, period: period)
      + noise * rng.normal()
  }, rate: [10, 25, 50][rng.below(3)])

  found = trip_study(recording)
  expect start_of(recording, found).is_near(20.0, 0.101) and not may_be_late(recording, found)
}

test "a swing that has only just begun isn't the start, though the heavy region has hardly moved" {
  recording = record(6, 24, (station, time) => {
    curved_trip(time - 20.0) - 0.5 * wide_swing(station, time - 19.0, period: 6.0)
  })

  expect start_of(recording, trip_study(recording)) == 20.0
}

test "amid a swing, a trip that gathers pace counts from where it left a level course" {
  recording = record(6, 24, (station, time) => {
    wide_swing(station, time - 8.0) - 20.0 * max(time - 20.0, 0.0).powi(2)
  })

  // It's 5 mHz down at 20.5 s, and only reaches half of its pace after 21 s.
  found = trip_study(recording)
  expect start_of(recording, found).is_near(20.45, 0.051) and not may_be_late(recording, found)
}

test "a file's first row isn't taken for a level course" {
  recording = record(6, 6, (_, time) => -20.0 * (time + 0.6).powi(2))
  expect may_be_late(recording, trip_study(recording))
}

test "a start is warned of just when over half the threshold was gone in the 2 s before it" {
  (drift, is_warned) = each((5.0, false), (5.001, true))
  way = each(1.0, -1.0)
  recording = record(6, 24, (_, time) => way * (trip(time - 20.0) - drift * time))
  found = trip_study(recording)
  expect start_of(recording, found) == 20.0 and may_be_late(recording, found) == is_warned
}

test "wherever a file begins, a trip counts from its own start, or is warned of if it can't" {
  (tenths_before, way) = (each(-15..35), each(1.0, -1.0))
  (start, is_curved) = (F64(tenths_before) / 10.0, each(true, false))
  recording = record(6, 7, (_, time) => {
    way * if is_curved { curved_trip(time - start) } else { trip(time - start) }
  })

  found = trip_study(recording)
  expect may_be_late(recording, found) == (tenths_before < 2)
  if tenths_before >= 2 { expect start_of(recording, found) == start }
}

test "however one station swings, a start that has missed 15 mHz of the fall is warned of" (
  seed: Int,
) {
  set_time_limit(120s)
  var rng = random.new(seed)
  (height, period, lag) = (15.0 * rng.float(), 0.5 + 4.0 * rng.float(), 5.0 * rng.float())
  steepness = 20.0 + 80.0 * rng.float()
  recording = record(6, 24, (station, time) => {
    only_at(station, 2, height * ringing(time + lag, period, 0.0))
      - steepness * max(time - 20.0, 0.0)
  })

  found = trip_study(recording, regions: [])
  missed = steepness * (start_of(recording, found) - 20.0)
  expect missed >= -15.0 and (missed <= 15.0 or may_be_late(recording, found))
}

test "on a calm grid, a trip counts from its first arrival, however it spreads and swings" (
  seed: Int,
  has_regions: Bool,
) {
  set_time_limit(120s)
  var rng = random.new(seed)
  (spread, steepness) = (0.4 * rng.float(), 0.5 + 3.0 * rng.float())
  (height, noise, drift) = (rng.float() - 0.5, rng.float(), 4.0 * rng.float() - 2.0)
  recording = record(6, 24, (station, time) => {
    since = time - 20.0 - spread * F64(station)
    steepness * (trip(since) + height * wide_swing(station, since))
      + drift * time
      + noise * rng.normal()
  })

  found = trip_study(recording, regions: if has_regions { six_in_regions } else { [] })
  expect found.fall?.onset == found.arrivals[0].arrival.sample - 1
}
