// Draws trips whose start is known, with all sorts of things going on before them.
import random
import ../readings/recording { Recording }
import ../readings/signals {
  curved_trip, drift, only_at, pulse, record, ringing, six_in_regions, trip, wide_swing,
}
import ../warnings { about_arrivals, under_figures }
import ./sighting { Direction }
import ./studies { study_of }
import ./study { Study }

fn start_of(recording: Recording, found: Study) -> F64 {
  recording.seconds_in(found.fall?.onset else panic("there's a fall"))
}

fn may_be_late(recording: Recording, found: Study) -> Bool {
  under_figures(recording, found, recording.rate).any(it => it.starts_with("The start may be late"))
}

test "whenever a swing that cancels began, a trip counts from its own start" (
  seed: Int,
  direction: Direction,
) {
  set_time_limit(120s)
  var rng = random.new(seed)
  (begins, period) = (20.0 - each(3.0, 20.0) * rng.float(), 1.0 + 5.0 * rng.float())
  height = (0.5 + rng.float()) * if rng.chance(0.5) { 1.0 } else { -1.0 }
  (size, noise) = (-direction.sign() * (0.6 + 2.0 * rng.float()), 0.3 * rng.float())

  // The readings end before a swing could be fitted, which keeps this quick.
  recording = record(6, 24, (station, time) => {
    size * curved_trip(time - 20.0)
      + height * wide_swing(station, time - begins, period: period)
      + noise * rng.normal()
  }, rate: [10, 25, 50][rng.below(3)])

  found = study_of(recording, :last_grid_wide, six_in_regions)
  expect start_of(recording, found).is_near(20.0, 0.101) and not may_be_late(recording, found)
}

test "a swing that has only just begun isn't the start, though the heavy region has hardly moved" {
  recording = record(6, 24, (station, time) => {
    curved_trip(time - 20.0) - 0.5 * wide_swing(station, time - 19.0, period: 6.0)
  })

  expect start_of(recording, study_of(recording, :last_grid_wide, six_in_regions)) == 20.0
}

test "amid a swing, a trip that gathers pace counts from where it left a level course" {
  recording = record(6, 24, (station, time) => {
    wide_swing(station, time - 8.0) - 20.0 * max(time - 20.0, 0.0).powi(2)
  })

  // It's 5 mHz down at 20.5 s, and only reaches half of its pace after 21 s.
  found = study_of(recording, :last_grid_wide, six_in_regions)
  expect start_of(recording, found).is_near(20.45, 0.051) and not may_be_late(recording, found)
}

test "a file's first row isn't taken for a level course" {
  recording = record(6, 6, (_, time) => -20.0 * (time + 0.6).powi(2))
  expect may_be_late(recording, study_of(recording, :last_grid_wide, six_in_regions))
}

test "a start is warned of just when over half the threshold was gone in the 2 s before it" {
  (pace, is_warned) = each((5.0, false), (5.001, true))
  way = each(1.0, -1.0)
  recording = record(6, 24, (_, time) => way * (trip(time - 20.0) - pace * time))
  found = study_of(recording, :last_grid_wide, six_in_regions)
  expect start_of(recording, found) == 20.0 and may_be_late(recording, found) == is_warned
}

test "wherever a file begins, a trip counts from its own start, or is warned of if it can't" {
  (tenths_before, way) = (each(-15..35), each(1.0, -1.0))
  (start, is_curved) = (F64(tenths_before) / 10.0, each(true, false))
  recording = record(6, 7, (_, time) => {
    way * if is_curved { curved_trip(time - start) } else { trip(time - start) }
  })

  found = study_of(recording, :last_grid_wide, six_in_regions)
  expect may_be_late(recording, found) == (tenths_before < 2)
  if tenths_before >= 2 { expect start_of(recording, found) == start }
}

test "however one station swings, a start that has missed 15 mHz of the fall is warned of" (
  seed: Int,
) {
  set_time_limit(120s)
  var rng = random.new(seed)
  (height, period, lag) = (15.0 * rng.float(), 0.5 + 4.0 * rng.float(), 5.0 * rng.float())
  steepness = 20.0 + 80.0 * rng.float()
  recording = record(6, 24, (station, time) => {
    only_at(station, 2, height * ringing(time + lag, period, 0.0))
      - steepness * max(time - 20.0, 0.0)
  })

  found = study_of(recording, :last_grid_wide)
  missed = steepness * (start_of(recording, found) - 20.0)
  expect missed >= -15.0 and (missed <= 15.0 or may_be_late(recording, found))
}

test "on a calm grid, a trip counts from its first arrival, however it spreads and swings" (
  seed: Int,
  has_regions: Bool,
) {
  set_time_limit(120s)
  var rng = random.new(seed)
  (spread, steepness) = (0.4 * rng.float(), 0.5 + 3.0 * rng.float())
  (height, noise, pace) = (rng.float() - 0.5, rng.float(), 4.0 * rng.float() - 2.0)
  recording = record(6, 24, (station, time) => {
    since = time - 20.0 - spread * F64(station)
    steepness * (trip(since) + height * wide_swing(station, since))
      + pace * time
      + noise * rng.normal()
  })

  found = study_of(recording, :last_grid_wide, if has_regions { six_in_regions } else { [] })
  (start, by_arrivals) = (found.fall?.onset else 0, found.arrivals[0].arrival.sample - 1)

  // One that hardly spreads may break sharply, just before its first arrival or at it. And if its
  // swing nearly holds the first station level, that station's first 10 mHz may pass for a drift.
  since = recording.seconds_in(start) - 20.0
  is_sharp = spread < 0.1 and 200 <= start <= by_arrivals + 1
  is_held = height > 0.4
    and start > by_arrivals
    and steepness * (trip(since) + height * wide_swing(0, since)) > -10.0
  expect start == by_arrivals or is_sharp or is_held
}

// It changes its pace twice in the 12 s before time 0, and sinks by no more than 5 mHz a second.
data Wander { paces: List<F64>, turns: List<F64> }

fn Wander.new(seed: Int, fastest_rise: F64) -> Wander {
  var rng = random.stream(seed, 1)
  last_turn = 5.0 * rng.float()
  Wander {
    paces: List.filled_by(3, _ => (14.0 * rng.float() - 7.0).clamp(-5.0, fastest_rise)),
    turns: [-last_turn - 7.0 * rng.float(), -last_turn],
  }
}

fn Wander.at(self, time: F64) -> F64 {
  @paces[0] * min(time, @turns[0])
    + @paces[1] * time.clamp(@turns[0], @turns[1])
    + @paces[2] * time.clamp(@turns[1], 0.0)
}

type Swing = absent | steady | wide | just_begun

test "no slow drift moves the start of a sharp trip, on a calm grid or amid a swing that cancels" (
  seed: Int,
  swing: Swing,
  direction: Direction,
  is_noisy: Bool,
) {
  set_time_limit(300s)
  var rng = random.new(seed)

  // With a swing, a drift that's at its limit can be a grid-wide rise, which keeps a smaller fall.
  wander = Wander(seed, if swing == :absent { 5.0 } else { 4.0 })
  scale = [0.5, 1.0, 1.0, 4.0][rng.below(4)]
  (size, is_curved) = (1.0 + 3.0 * rng.float().powi(3), rng.chance(0.5))
  (period, noise) = (1.0 + 5.0 * rng.float(), if is_noisy { 0.4 * rng.float() } else { 0.0 })
  (height, begins) = match swing {
    :absent => (0.0, 0.0)
    :steady => (0.4 * rng.float() - 0.2, 0.0)
    :wide => (3.0 * rng.float() - 1.5, 17.0 * rng.float())
    :just_begun => (3.0 * rng.float() - 1.5, 17.0 + 3.0 * rng.float())
  }

  recording = record(6, 24, (station, time) => {
    fall = size * if is_curved { curved_trip(time - 20.0) / 2.0 } else { trip(time - 20.0) / 1.5 }
    swung = height * wide_swing(station, time - begins, period: period, fading: 0.02)
    -direction.sign() * scale * (fall + wander.at(time - 20.0) + swung + noise * rng.normal())
  }, rate: [5, 10, 25, 50][rng.below(4)])

  found = study_of(
    recording,
    :last_grid_wide,
    six_in_regions,
    threshold: (20_000.0 * scale).to_int_clamped(),
  )
  expect start_of(recording, found).is_near(20.0, if is_noisy { 0.101 } else { 0.0 })
}

test "a steep trip that spreads or gathers pace starts about where it would with no drift" (
  seed: Int,
  has_regions: Bool,
) {
  set_time_limit(300s)
  var rng = random.new(seed)
  (pace, seconds) = (5.0 * rng.float(), 4.0 * rng.float())
  (size, spread, power) = (2.0 + 2.0 * rng.float(), 0.15 * rng.float(), 1 + rng.below(2))
  starts = [0.0, pace].map(it => {
    recording = record(6, 24, (station, time) => {
      since = max(time - 20.0 - spread * F64(station), 0.0)
      size * trip(since.powi(power)) + drift(time - 20.0, pace: it, seconds: seconds)
    })

    start_of(
      recording,
      study_of(recording, :last_grid_wide, if has_regions { six_in_regions } else { [] }),
    )
  })

  expect starts[1].is_near(starts[0], 0.201)
}

test "a drift that a swing makes grid-wide isn't the start of a trip that comes in its time" {
  recording = record(6, 44, (station, time) => {
    wide_swing(station, time - 8.0, fading: 0.0)
      + drift(time - 16.0, pace: 5.001, seconds: 6.0)
      + trip(time - 40.0)
  })

  found = study_of(recording, :last_grid_wide, six_in_regions)
  expect found.disturbance.first_sample < 160 and start_of(recording, found) == 40.0
}

test "one station's drift isn't the start, but its trip is, though the others are a second later" {
  (is_trip, start) = each((false, 21.0), (true, 20.0))
  recording = record(6, 26, (station, time) => {
    if station == 0 and is_trip { return trip(time - 20.0) }
    trip(time - 21.0) + only_at(station, 0, drift(time - 21.0))
  })

  expect start_of(recording, study_of(recording, :last_grid_wide, six_in_regions)) == start
}

test "it takes twice the threshold in a second to break from a drift" {
  (pace, start) = each((40.0, 20.0), (39.9, 18.5))
  recording = record(6, 26, (_, time) => drift(time - 20.0) + pace / 60.0 * trip(time - 20.0))
  expect start_of(recording, study_of(recording, :last_grid_wide, six_in_regions)) == start
}

test "a drift is up to half the threshold in 2 s, however late it begins" {
  (pace, seconds, start) =
    each((5.0, 2.5, 20.0), (10.0, 1.0, 20.0), (5.5, 2.5, 18.4), (15.0, 1.0, 19.3))
  recording =
    record(6, 26, (_, time) => drift(time - 20.0, pace: pace, seconds: seconds) + trip(time - 20.0))
  expect start_of(recording, study_of(recording, :last_grid_wide, six_in_regions)) == start
}

test "a small, fast swing on top of a drift isn't taken for a trip that spreads" {
  recording = record(6, 24, (station, time) => {
    0.42 * trip(time - 20.0)
      + drift(time - 20.0, pace: 2.5, seconds: 5.0)
      - 0.105 * wide_swing(station, time - 18.8, period: 1.02)
  }, rate: 50)

  expect start_of(
    recording,
    study_of(recording, :last_grid_wide, six_in_regions, threshold: 10_000),
  ) == 20.0
}

fn tells_of_drift(recording: Recording, found: Study) -> Bool {
  about_arrivals(recording, found).any(it => it.starts_with("A drift may have set the arrivals"))
}

test "an arrival from before the trip is put down to a drift, wherever that was" (
  seed: Int,
  direction: Direction,
  is_slow: Bool,
) {
  set_time_limit(300s)
  var rng = random.new(seed)
  (wander, drifting) = (Wander(seed, 5.0), [1, 4, 6, 6][rng.below(4)])
  (size, noise) = (if is_slow { 0.3 } else { 1.0 + rng.float() }, 0.3 * rng.float())
  height = if is_slow { 0.0 } else { 0.1 * F64(rng.below(2)) }
  recording = record(6, 26, (station, time) => {
    drifted = if station < drifting { wander.at(time - 20.0) } else { 0.0 }
    swung = height * wide_swing(station, time, fading: 0.0)
    -direction.sign() * (size * trip(time - 20.0) + drifted + swung + noise * rng.normal())
  })

  // A slow trip keeps the drift's start, so only a second of drift after an arrival gives that
  // away.
  found = study_of(recording, :last_grid_wide, six_in_regions)
  is_early = found.arrivals.any(it => it.arrival.sample <= if is_slow { 190 } else { 199 })
  if is_early { expect tells_of_drift(recording, found) }
}

test "with no drift, no trip's arrivals are put down to one" (seed: Int, has_regions: Bool) {
  set_time_limit(300s)
  var rng = random.new(seed)
  (size, spread) = (0.2 + 3.0 * rng.float().powi(2), 0.3 * F64(rng.below(2)) * rng.float())

  // A swing can pass for a drift if it holds a station nearly level as the trip reaches it.
  height = if size > 1.0 and spread == 0.0 { F64(rng.below(3) - 1) } else { 0.0 }
  begins = 17.5 + 1.5 * rng.float()
  recording = record(6, 26, (station, time) => {
    size * trip(time - 20.0 - spread * F64(station))
      + height * wide_swing(station, time - begins)
      + 0.3 * rng.normal()
  })

  found = study_of(
    recording,
    :last_grid_wide,
    if has_regions or height != 0.0 { six_in_regions } else { [] },
  )
  expect not tells_of_drift(recording, found)
}

fn may_be_early(recording: Recording, found: Study) -> Bool {
  under_figures(recording, found, recording.rate)
    .any(it => it.starts_with("The start may be early"))
}

test "whatever sets a start 1 to 3 s before a trip, a slope that's far too small is warned of" (
  seed: Int,
  direction: Direction,
) {
  set_time_limit(300s)
  var rng = random.new(seed)
  (pace, seconds) = (15.0 * rng.float(), 1.0 + 2.0 * rng.float())
  (height, begins) = (F64(rng.below(2)) * (rng.float() - 0.5), 17.0 + 2.0 * rng.float())
  recording = record(6, 26, (station, time) => {
    lead =
      drift(time - 20.0, pace: pace, seconds: seconds) + height * wide_swing(station, time - begins)
    -direction.sign() * (lead + 4.0 * trip(time - 20.0))
  })

  found = study_of(recording, :last_grid_wide)
  if 17.0 <= start_of(recording, found) <= 19.0 { expect may_be_early(recording, found) }
}

test "a start may be early just when a later second falls over three times as far, whatever is missed" (
  direction: Direction,
) {
  set_time_limit(300s)
  (later, is_warned) = each((57.0, false), (57.01, true))

  // It starts at 20.2 s, and falls by 19 mHz in its first second.
  (from, to, fault) =
    each((0.0, 0.0, 0.0), (20.9, 21.5, F64.nan()), (21.2, 21.3, 300.0), (23.1, 26.0, F64.nan()))
  recording = record(6, 26, (_, time) => {
    fall = drift(time - 22.0, pace: 19.0, seconds: 2.0) - later * max(time - 22.0, 0.0)
    -direction.sign() * (fall + pulse(time, from, to, fault))
  })

  found = study_of(recording, :last_grid_wide, six_in_regions)
  expect start_of(recording, found) == 20.2 and may_be_early(recording, found) == is_warned
}

test "only the first 4 s count toward an early start" {
  (steepens, is_warned) = each((24.1, true), (24.2, false))
  recording =
    record(6, 28, (_, time) => -19.0 * max(time - 20.0, 0.0) - 400.0 * max(time - steepens, 0.0))
  found = study_of(recording, :last_grid_wide, six_in_regions)
  expect start_of(recording, found) == 20.2 and may_be_early(recording, found) == is_warned
}

test "a later second has to fall by over half the threshold for the start to be early" {
  (later, is_warned) = each((10.0, false), (10.01, true))
  recording = record(6, 28, (_, time) => {
    pulse(time, 20.1, 20.7, -30.0) + drift(time - 23.0, pace: later, seconds: 1.0)
  })

  found = study_of(recording, :last_grid_wide, six_in_regions)
  expect start_of(recording, found) == 20.0 and may_be_early(recording, found) == is_warned
}
