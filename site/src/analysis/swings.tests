import random
import ../readings/signals { hiss, pulse, record, ringing, trip }

// A trip at 30 s with a swing on top. The first two stations move against the last two, and the
// third sits near the pivot.
fn shaken(swing: fn(F64) -> F64, seconds: Size = 90, rate: Int = 10) -> Recording {
  var rng = random.new(3)
  noise = List.filled_by(5 * seconds * rate, _ => 0.3 * rng.normal())
  record(5, seconds, (station, time) => {
    sample = (time * F64(rate)).round().to_int_clamped()
    trip(time - 30.0)
      + [40.0, 30.0, -4.0, -32.0, -34.0][station] * swing(time - 30.0)
      + noise[5 * sample + station]
  }, rate: rate)
}

fn swings_in(recording: Recording) -> Swings {
  find_swings(recording, recording.every_station(), 30 * recording.rate, 20_000)
    else panic("there are readings to fit")
}

fn only_mode(recording: Recording) -> Mode {
  modes = swings_in(recording).modes
  expect modes.size == 1
  modes[0]
}

fn quotes_nothing(recording: Recording) -> Bool {
  modes = swings_in(recording).modes
  not modes.is_empty() and modes.all(mode => mode.verdict.decay() is none)
}

test "a swing's period, decay and sides are found under the fall, at any rate" {
  mode = only_mode(shaken(time => ringing(time, 2.5, 0.0325), rate: each(5, 10, 25, 60)))
  expect mode.period_seconds.to_fixed(2) == "2.50"
  expect mode.verdict.decay()?.damping_permille == 32
  expect mode.parts.map(part => part.side) == [:along, :along, :still, :against, :against]
  expect mode.parts.map(part => part.share.to_fixed(2)) == ["1.00", "0.75", "0.10", "0.80", "0.85"]
}

test "a station a quarter of a swing behind takes neither side" {
  mode = only_mode(record(5, 90, (station, time) => {
    [40.0, -38.0, 20.0, -20.0, -2.0][station]
      * ringing(time - 30.0 - [0.0, 0.0, 0.6, 0.6, 0.0][station], 2.4, 0.02)
  }))

  expect mode.parts.map(part => part.side) == [:along, :against, :between, :between, :still]
  expect mode.parts[2].degrees.is_near(90.0, 1.0)
}

test "swings that have sunk into the noise don't count against the model" {
  mode = only_mode(record(2, 90, (station, time) => {
    [30.0, -30.0][station] * ringing(time - 30.0, 2.0, 0.05) + 2.0 * hiss(station, time)
  }))

  expect mode.verdict.count(:faint) >= 10 and mode.verdict.finding is :quoted(_)
}

test "a fall with no swing has no modes" { expect swings_in(shaken(_ => 0.0)).modes.is_empty() }

test "a swing that grows is quoted as growing" {
  expect only_mode(shaken(time => ringing(time, 3.0, -0.01))).verdict.decay()?.pace() == :growing
}

test "a swing that's gone in two turns has a period but no decay" {
  mode = only_mode(shaken(time => ringing(time, 4.0, 0.25)))
  expect mode.period_seconds.is_near(4.0, 0.05)
  expect mode.verdict.finding == :withheld(:too_few_swings)
}

test "a part of a swing at the end of the readings doesn't count" {
  // The fit starts at 32 s, so 15 s of readings hold 3.75 swings and 17 s hold 4.25.
  expect only_mode(shaken(time => ringing(time, 4.0, 0.03), seconds: 47)).verdict.finding
    == :withheld(:too_few_swings)
  expect only_mode(shaken(time => ringing(time, 4.0, 0.03), seconds: 49)).verdict.finding
    is :quoted(_)
}

test "no decay is quoted for a swing that's kicked again, or whose period slides" {
  kick = each(8.3, 13.0, 16.5, 21.2, 25.0)
  expect quotes_nothing(shaken(time => ringing(time, 3.0, 0.06) + ringing(time - kick, 3.0, 0.06)))
  expect quotes_nothing(shaken(time => ringing(time + time * time / 60.0, 3.0, 0.01)))
}

test "a missed reading is bridged, and a station with a long gap is left out" {
  var recording = shaken(time => ringing(time, 2.5, 0.0325))
  recording.stations[0].readings[330] = 0
  for sample in 400..420 { recording.stations[2].readings[sample] = 0 }
  expect swings_in(recording).stations == [0, 1, 3, 4]
  expect only_mode(recording).verdict.decay()?.damping_permille == 32
}

test "no swing is scored on a line across more than 0.2 s" {
  (missing, seconds) = each((0.2, 40.0), (0.3, 20.0))
  recording =
    shaken(time => ringing(time, 2.5, 0.0325) + pulse(time, 22.0, 22.0 + missing, F64.nan()))
  expect swings_in(recording).seconds.is_near(seconds, 1e-9)
}

test "a gap at every station ends the fit there" {
  recording = shaken(time => ringing(time, 2.5, 0.0325) + pulse(time, 22.0, 25.0, F64.nan()))
  expect swings_in(recording).seconds.is_near(20.0, 1e-9)
}

test "one station, or a moment's readings, can't be fitted" {
  expect find_swings(shaken(_ => 0.0), [0], 300, 20_000) is none
  expect find_swings(shaken(_ => 0.0, seconds: 34), [0, 1], 300, 20_000) is none
}

test "a decay that's quoted is the true one, for any period and damping" (slow: u8, damped: u8) {
  set_time_limit(120s)
  period = 0.6 + F64(slow) / 32.0
  damping = F64(damped) / 800.0
  for mode in swings_in(shaken(time => ringing(time, period, damping), seconds: 75)).modes {
    decay = mode.verdict.decay() else continue
    expect mode.period_seconds.is_near(period, 0.02 * period)
    expect F64(decay.damping_permille).is_near(1000.0 * damping, 2.0 + 100.0 * damping)
  }
}

test "a swing's score is the share of it that the model accounts for, rounded down" {
  // The swing's squares add up to 100, and the misfit's to 0, 14.44, 15.21, 100 and 400.
  seen = [5.0, 5.0, -5.0, -5.0]
  expect grade_swing(seen, seen, 1.0) == :clear(100)
  expect grade_swing(seen, [5.0, 1.2, -5.0, -5.0], 1.0) == :clear(85)
  expect grade_swing(seen, [5.0, 5.0, -5.0, -8.9], 1.0) == :clear(84)
  expect grade_swing(seen, [0.0; 4], 1.0) == :clear(0)
  expect grade_swing(seen, seen.reversed(), 1.0) == :clear(0)
}

test "a swing is only lost in the noise if the readings and the model are both faint" {
  (faint, tall) = ([0.9, -0.9], [1.0, -1.0])
  expect grade_swing(faint, faint, 1.0) == :lost_in_noise
  expect grade_swing(tall, faint, 1.0) is :clear(_) and grade_swing(faint, tall, 1.0) is :clear(_)
  expect grade_swing([0.0, 0.0], tall, 1.0) == :clear(0)
}

test "a ripple at 9.2 Hz isn't taken for a slow swing" {
  expect swings_in(shaken(time => ringing(time, 1.0 / 9.2, 0.001), rate: 50)).modes.is_empty()
}

test "whatever ripple the readings can show, the only swing is the real one" (fast: u8) {
  set_time_limit(120s)
  rate = each(25, 60)
  hertz = 7.5 + (F64(rate) / 2.0 - 7.5) * F64(fast) / 256.0
  mode = only_mode(
    shaken(
      time => 0.5 * ringing(time, 2.5, 0.0325) + ringing(time, 1.0 / hertz, 0.0005),
      seconds: 75,
      rate: rate,
    )
  )

  expect mode.period_seconds.to_fixed(2) == "2.50"
  expect mode.verdict.decay()?.damping_permille == 32
}

// A swing with a damping ratio of 4%, and a burst of 0.3 s, which is too long to be a kick.
fn with_burst(at: F64, size: F64) -> Recording {
  record(4, 80, (station, time) => {
    [40.0, 20.0, -24.0, -36.0][station] * ringing(time - 32.0, 2.5, 0.04)
      + pulse(time, at, at + 0.3, size * [-800.0, -500.0, -300.0, -200.0][station])
  })
}

test "a burst among the swings doesn't pass one that dies too slowly" {
  expect swings_in(with_burst(55.0, 1.0)).modes
    .all(it => it.verdict.decay()?.pace() != :fast_enough)
}

test "with a burst among the swings, or ringing and no readings before them, a range still holds" {
  steady = record(4, 80, (station, time) => {
    swing = ringing(time - 32.0, 2.5, 0.04) - 0.05 * ringing(time - 2.0, 2.5, 0.0)
    [40.0, 20.0, -24.0, -36.0][station] * swing + pulse(time, 0.0, 30.0, F64.nan())
  })

  decay = swings_in(each(steady, with_burst(35.0, 0.1), with_burst(55.0, 0.2))).modes[0].verdict
      .decay()
    else panic("a decay is quoted")
  expect decay.low_permille <= 40 <= decay.high_permille
}

test "whatever the burst, a decay that's quoted has no tall swing lost in the noise" (
  at: u8,
  size: u8,
) {
  set_time_limit(120s)
  modes = swings_in(with_burst(45.0 + F64(at) / 10.0, F64(size) / 128.0)).modes
  for mode in modes.filter(it => it.verdict.finding is :quoted(_)) {
    // Eight swings last 20 s, and the last of them is still 6 mHz high.
    expect mode.verdict.swings[..8].all(it => it != :lost_in_noise)
  }
}
