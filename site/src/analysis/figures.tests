// Draws falls whose answers are known, spoils them as real recordings are spoiled, and checks that
// the figures are still the grid's.
import ../exports { findings_csv }
import ../readings/recording { Recording, missed }
import ../readings/signals { hiss, only_at, pulse, record, ringing, swinging_trip, trip }
import ./disturbances { find_disturbances }
import ./doubts { has_dip_at_extreme, has_dip_in_slope }
import ./fall { Fall, first_slope }
import ./ranking { Arrival }
import ./sighting { Direction }
import ./studies { study_of }
import ./study { Study }

fn findings_of(recording: Recording, found: Study) -> Text {
  findings_csv(
    recording,
    [found.disturbance],
    Map.of([found], it => (0, it)),
    20_000,
    recording.rate,
  )
}

// Expects the figures of `swinging_trip`, or of that upside down, as nearly as two lost samples
// allow.
fn expect_the_trip(found: Study, direction: Direction, rate: Int) {
  fall = found.fall else panic("there's a fall")
  slope = first_slope(found.common, fall.onset, rate)?.hertz_per_second(rate)
    else panic("there's a slope")
  expect slope.is_near(direction.sign() * 0.060, 0.001)
  expect fall.extreme.hertz.is_near(50.0 + direction.sign() * 0.3, 0.0016) and not fall.is_cut_short
  for (point, seconds) in [
    (some(fall.extreme), 5.0),
    (fall.half_back, 35.0),
    (fall.nine_tenths_back, 59.0),
  ] {
    sample = point?.sample else panic("it recovers")
    expect (F64(sample - fall.onset) / F64(rate)).is_near(seconds, 0.41)
  }
}

fn trip_in(direction: Direction, rate: Int = 10) -> Recording {
  record(4, 100, (station, time) => -direction.sign() * swinging_trip(station, time), rate: rate)
}

type StationNumber = Int where 0 <= it < 4

type KickSize = Int where 100 <= it <= 2000

// A kick of up to 0.2 s at two stations or more. `at` counts tenths of a second.
data Throw {
  at: u8,
  length: u8,
  ayr: KickSize,
  bude: KickSize,
  crewe: KickSize?,
  deal: KickSize?,
  direction: Direction,
}

// Returns the kick's first sample.
fn throw_off(edit recording: Recording, it: Throw, from_seconds: Int) -> Int {
  first = from_seconds * recording.rate + Int(it.at) * recording.rate / 10
  for station, millihertz in [it.ayr, it.bude, it.crewe else 0, it.deal else 0] {
    for sample in first..=first + Int(it.length) % (recording.rate / 5) {
      recording.stations[station].readings[sample] += i32(
        if it.direction == :fall { -1000 * millihertz } else { 1000 * millihertz }
      )
    }
  }

  first
}

// In millihertz. From 20 s it moves 200 mHz in 4 s, goes on at 2 mHz a second until `turn`, and
// comes back at that pace.
fn slow_fall(time: F64, turn: F64, direction: Direction) -> F64 {
  depth = if time <= 24.0 {
    50.0 * max(time - 20.0, 0.0)
  } else {
    max(200.0 + 2.0 * (turn - 24.0) - 2.0 * (time - turn).abs(), 0.0)
  }

  direction.sign() * depth
}

test "however late a fall turns, its lowest point is the turn, or else the last reading" (
  sinking: u8,
  lasting: u8,
  direction: Direction,
) {
  set_time_limit(120s)
  (turn, seconds) = (25 + Int(sinking), 25 + 2 * Int(lasting))
  recording = record(2, seconds, (_, time) => slow_fall(time, F64(turn), direction), rate: 5)
  fall = study_of(recording).fall else panic("there's a fall")
  expect fall.extreme.sample == min(turn * 5, recording.sample_count - 1)
  expect fall.is_cut_short == (seconds <= turn)
}

// The fall turns at 220 s, and one of its three meters is off for a time.
fn fall_with_jump(from: F64, seconds: F64, height: F64, direction: Direction) -> Fall {
  recording = record(3, 300, (station, time) => {
    jump = pulse(time, from, from + seconds, direction.sign() * height)
    slow_fall(time, 220.0, direction) + only_at(station, 1, jump)
  }, rate: 5)

  study_of(recording).fall else panic("there's a fall")
}

// The readings on either side of the turn are 0.4 mHz short of it, and one meter has only those.
const depth_without_one_reading = 0.592 - 0.0004 / 3.0

test "wherever one meter jumps in a slow fall, the lowest point is the turn" (
  at: u8,
  samples: u8,
  size: u8,
  direction: Direction,
) {
  set_time_limit(120s)
  (from, seconds) = (30.0 + F64(at), 0.2 * (1.0 + F64(samples)))
  fall = fall_with_jump(from, seconds, 30.0 + 4.0 * F64(size), direction)
  depth = if from == 220.0 and samples == 0 { depth_without_one_reading } else { 0.592 }
  expect fall.extreme.sample == 1100 and fall.change_hertz().abs().is_near(depth, 1e-6)
}

test "one meter's spike on the very turn counts as a missed reading there would" {
  fall = fall_with_jump(220.0, 0.2, each(30.0, 900.0, F64.nan()), :fall)
  expect fall.extreme.sample == 1100
  expect fall.change_hertz().is_near(-depth_without_one_reading, 1e-6)
}

test "a gap of up to 0.2 s, wherever it is, leaves the figures alone and isn't warned of as one" (
  station: StationNumber,
  at: u8,
  is_double: Bool,
  direction: Direction,
) {
  set_time_limit(120s)
  var recording = trip_in(direction)
  for first in [190 + Int(at), 549, 789] {
    recording.stations[station].readings[first..=first + Int(is_double)].fill(missed)
  }

  found = study_of(recording)
  expect_the_trip(found, direction, 10)
  expect not findings_of(recording, found).contains("gap")
}

test "a gap of any length either leaves the lowest point alone, or is named in the findings" (
  station: StationNumber,
  at: u8,
  samples: u8,
) {
  set_time_limit(120s)
  var recording = trip_in(:fall)
  first = 180 + Int(at)
  recording.stations[station].readings[first..first + Int(samples)].fill(missed)
  found = study_of(recording)
  note =
    "{recording.stations[station].name} has a gap in its readings from {recording.clock_at(first)}"
  expect findings_of(recording, found).contains(note)
    or (found.fall?.extreme.hertz else 0.0).is_near(49.7, 0.001)
}

test "a kick of any size, either way, before or during a trip, leaves its figures alone" (
  kick: Throw,
  direction: Direction,
) {
  set_time_limit(120s)
  var recording = trip_in(direction, rate: each(10, 25))
  first = throw_off(edit recording, kick, each(18, 54))
  found = study_of(recording)
  expect_the_trip(found, direction, recording.rate)
  expect findings_of(recording, found).contains("kick at {recording.clock_at(first)}")
  expect findings_of(recording, found).contains("Grid-wide {direction.name}")
}

test "a kick on a steady grid never has a lowest point" (kick: Throw) {
  set_time_limit(120s)
  var recording = record(4, 60, (station, time) => hiss(station, time), rate: each(5, 10, 60))
  _ = throw_off(edit recording, kick, 20)
  found = study_of(recording)
  expect found.fall is none and not findings_of(recording, found).contains("Grid-wide")
}

type Steepness = Int where 60 <= it <= 300

test "a kick that ends, begins or lies anywhere near the start of a fall leaves its slope alone" (
  millihertz_per_second: Steepness,
  is_double: Bool,
  way: Direction,
  direction: Direction,
) {
  set_time_limit(120s)
  (rate, steepness) = (each(5, 10), direction.sign() * F64(millihertz_per_second))
  var recording = record(4, 28, (_, time) => steepness * (time - 20.0).clamp(0.0, 5.0), rate: rate)
  kick = Throw {
    at: each(6, 8, 9, 10, 11, 12, 14),
    length: u8(is_double),
    ayr: 800,
    bude: 500,
    crewe: 300,
    deal: 200,
    direction: way,
  }

  first = throw_off(edit recording, kick, 19)
  found = study_of(recording)
  fall = found.fall else panic("there's a fall")
  expect found.kicks == [first] and fall.onset == 20 * rate
  slope = first_slope(found.common, fall.onset, rate)?.hertz_per_second(rate)
  expect (1000.0 * (slope else panic("there's a slope"))).is_near(steepness, 0.001)
}

test "a kick just before a noisy fall that levels off gives the start that it has without one" {
  (rate, steepness) = each((5, 60.0), (5, 300.0), (10, 150.0), (10, 600.0))
  meters = 4 * each(0..8)
  var recording = record(4, 28, (station, time) => {
    hiss(meters + station, time) - 4.0 * steepness * (1.0 - (-max(time - 20.0, 0.0) / 4.0).exp())
  }, rate: rate)

  expect study_of(recording).fall?.onset == 20 * rate
  kick = Throw { at: 0, length: 0, ayr: 800, bude: 500, crewe: 300, deal: 200, direction: :fall }
  _ = throw_off(edit recording, kick, 20)
  expect study_of(recording).fall?.onset == 20 * rate
}

// A trip at 60 s, and from 62 s a swing with a damping ratio of 4.05%.
fn slow_dying_trip() -> Recording {
  record(4, 110, (station, time) => {
    trip(time - 60.0) + [40.0, 20.0, -24.0, -36.0][station] * ringing(time - 62.0, 2.5, 0.0405)
  })
}

fn dampings_in(recording: Recording) -> List<Int?> {
  study_of(recording, :last).modes().map(mode => mode.verdict.decay()?.damping_permille)
}

test "a kick among a trip's swings, or well before them, doesn't change their verdict" {
  var recording = slow_dying_trip()
  kick = Throw { at: 0, length: 1, ayr: 800, bude: 500, crewe: 300, deal: 200, direction: :fall }
  _ = throw_off(edit recording, kick, each(85, 15))
  expect dampings_in(recording) == [some(40)]
}

test "wherever a kick comes, before a trip or among its swings, the decay is the grid's" (
  kick: Throw,
) {
  set_time_limit(120s)
  var recording = slow_dying_trip()
  _ = throw_off(edit recording, kick, each(10, 35, 60, 80))
  expect dampings_in(recording) is [some(39..=41)]
}

test "one meter's spike just before a trip isn't its first arrival, or where its slope begins" {
  (at, height) = each((19.5, -300.0), (18.0, -15.0))
  found = study_of(record(4, 100, (station, time) => {
    swinging_trip(station, time) + only_at(station, 3, pulse(time, at, at + 0.2, height))
  }))

  expect found.arrivals.map(it => Int(it.arrival.sample)) == [201, 201, 201, 201]
  expect found.fall?.onset == 200
}

// The jump begins up to 3 s before the trip. One that runs on into the trip looks like its arrival,
// but keeps its station out of the common frequency if it's over four of the trip's 6 mHz steps.
test "whatever one meter does just before a trip, the slope begins with the trip" (
  station: StationNumber,
  earlier: u8,
  lasting: u8,
  size: u8,
  direction: Direction,
) {
  set_time_limit(120s)
  (first, millihertz) = (199 - Int(earlier) % 30, 11 + Int(size))
  end = first + 1 + Int(lasting) % (if millihertz <= 24 { 200 - first } else { 60 })
  var recording = record(4, 40, (_, time) => -direction.sign() * trip(time - 20.0))
  for sample in first..end {
    recording.stations[station].readings[sample] += i32(
      if direction == :fall { -1000 * millihertz } else { 1000 * millihertz }
    )
  }

  found = study_of(recording, :last)

  // Until 3 s before the trip is noticed, a jump counts as noise, which widens everyone's band.
  is_noise = first <= 174
  expect found.fall?.onset is some(onset)
    and if is_noise { 200 <= onset <= 204 } else { onset == 200 }
  if end <= 200 and not is_noise { expect found.arrivals.all(it => it.arrival.sample == 201) }
}

// The trip reaches Ayr at 20 s, and each other station 0.4 s after the one before.
fn spreading_trip(steepness: F64) -> Recording {
  record(4, 30, (station, time) => steepness * trip(time - 20.0 - 0.4 * F64(station)))
}

test "one missed reading at the first station doesn't move the start, or go untold" {
  var recording = spreading_trip(1.0)
  recording.stations[0].readings[200] = missed
  found = study_of(recording)
  expect found.fall?.onset == 200
  expect findings_of(recording, found).contains("Ayr missed readings as it began")
}

test "a gap near the start leaves the first arrival alone, or else the findings name its station" {
  set_time_limit(120s)
  var recording = spreading_trip(1.0)
  (station, first, count) = (each(0, 1), each(192..206), each(1, 2, 3, 8))
  recording.stations[station].readings[first..first + count].fill(missed)
  found = study_of(recording)
  findings = findings_of(recording, found)
  expect found.arrivals[0].arrival == Arrival { station: 0, sample: 201 }
    or findings.contains("Ayr missed readings as it began")
}

test "a gap of up to 0.2 s, at one station or all, leaves the start of a trip where it was" {
  var recording = spreading_trip(each(1.0, 5.0, -10.0))
  (first, count, stations) = (each(196..206), each(1, 2), each(1, 4))
  for station in 0..stations {
    recording.stations[station].readings[first..first + count].fill(missed)
  }

  expect study_of(recording).fall?.onset == 200
}

test "if the start of a fall can't be timed at all, the findings say so" {
  recording = record(4, 30, (_, time) => trip(time - 20.0) + pulse(time, 19.9, 20.3, F64.nan()))
  expect findings_of(recording, study_of(recording)).contains("No arrival could be timed")
}

type Fault = frozen | creeping(Direction)

test "whenever one meter leaves the others for good, the figures are those of the rest" (
  at: u8,
  fault: Fault,
  speed: u8,
  direction: Direction,
) {
  set_time_limit(120s)
  left = 21.0 + F64(at)
  found = study_of(
    record(each(3, 4), 450, (station, time) => {
      if station != 1 or time <= left { return slow_fall(time, 220.0, direction) }
      match fault {
        :frozen => slow_fall(left, 220.0, direction)
        :creeping(way) => slow_fall(time, 220.0, direction)
          + way.sign() * min((1.0 + F64(speed) / 4.0) * (time - left), 900.0)
      }
    }, rate: 5)
  )

  fall = found.fall else panic("there's a fall")
  expect fall.extreme.sample == 1100 and fall.change_hertz().abs().is_near(0.592, 1e-6)
  expect fall.half_back?.sample is some(1840 | 1841)
}

test "no swing, however slow or wide, and no meter that always reads off, leaves a station out" {
  (period, offset) = (each(4.0, 7.0, 10.0), each(0.0, 60.0))
  found = study_of(record(3, 120, (station, time) => {
    swing = [150.0, -75.0, -75.0][station] * ringing(time - 22.0, period, 0.01)
    trip(time - 20.0) + swing + only_at(station, 0, offset)
  }))

  expect found.members == [0, 1, 2]
}

// From 20 s three stations swing against the fourth, by enough to be grid-wide.
fn trip_amid_swinging(trip_at: F64, swing_ends: F64, seconds: Size) -> Recording {
  record(4, seconds, (station, time) => {
    swing = if time < swing_ends { ringing(time - 20.0, 4.0, 0.0) } else { 0.0 }
    trip(time - trip_at) + [15.0, 15.0, 15.0, -45.0][station] * swing
  }, rate: 5)
}

test "a trip that comes in the middle of lasting swings isn't lost without a word" {
  recording = trip_amid_swinging(1200.0, 1300.0, 1400)
  expect findings_of(recording, study_of(recording)).contains("kept jumping until 00:21:39.4")
}

test "a trip over a minute after another disturbance is listed, or that one's notes reach to it" (
  later: u8,
  swinging: u8,
) {
  set_time_limit(120s)
  trip_at = 82 + Int(later)
  recording = trip_amid_swinging(F64(trip_at), 24.0 + 4.0 * F64(swinging / 3), 400)
  found = find_disturbances(recording, 20_000)
  is_listed = found.any(it => (it.first_sample - 5 * trip_at).abs() <= 10)
  told_until = findings_of(recording, study_of(recording)).cut_text("kept jumping until ").1
  expect is_listed or (told_until is some(time) and time > recording.clock_at(5 * trip_at))
}

// A trip from noisy meters, whose readings are rounded to `step` millihertz.
fn rounded_trip(level: F64, noise: F64, step: F64, rate: Int) -> Recording {
  record(4, 100, (station, time) => {
    step * ((level + trip(time - 20.0) + noise * hiss(station, time)) / step).round()
  }, rate: rate)
}

test "a last digit that flickers is no kick" {
  expect study_of(rounded_trip(3.0, 1.0, 10.0, 50)).kicks == []
}

test "however the readings are rounded, the only kick is a real one" (level: u8, noise: u8) {
  set_time_limit(120s)
  var recording = rounded_trip(F64(level) / 25.0, F64(noise) / 128.0, each(1.0, 5.0, 10.0), 10)
  kick = Throw { at: 0, length: 0, ayr: 100, bude: 100, crewe: 100, deal: 100, direction: :fall }
  first = throw_off(edit recording, kick, 40)
  expect study_of(recording).kicks == [first]
}

test "a dip of up to 0.5 s leaves the slope and the lowest point alone, or each is warned of" (
  at: u8,
  longer: u8,
  size: KickSize,
  direction: Direction,
) {
  set_time_limit(120s)
  first = each(180 + Int(at), 195 + Int(at) % 20)
  end = first + 3 + Int(longer) % 3
  var recording = trip_in(direction)
  for edit station in recording.stations {
    for sample in first..end {
      station.readings[sample] += i32(if direction == :fall { -1000 * size } else { 1000 * size })
    }
  }

  found = study_of(recording)
  fall = found.fall else panic("there's a fall")
  slope =
    first_slope(found.common, fall.onset, 10)?.hertz_per_second(10) else panic("there's a slope")
  findings = findings_of(recording, found)

  // One that runs on past the slope's window hasn't turned back within it.
  expect slope.is_near(direction.sign() * 0.060, 0.001)
    or findings.contains("may have set the slope")
    or first <= 210 < end
  is_true =
    fall.extreme.sample == 250 and fall.extreme.hertz.is_near(50.0 + direction.sign() * 0.3, 1e-6)
  expect findings.contains("point and the recovery") == not is_true
}

test "a dip that's just as deep as the trip sets the time of its lowest point, and is warned of" {
  found = study_of(record(4, 100, (_, time) => trip(time - 20.0) + pulse(time, 21.3, 21.6, -210.0)))
  expect found.fall?.extreme.sample == 215 and has_dip_at_extreme(found, 10)
}

test "wherever a kick takes readings from the slope, the findings say that it may be off" (
  kick: Throw,
  direction: Direction,
) {
  set_time_limit(120s)
  var recording = trip_in(direction)
  first = throw_off(edit recording, Throw { ..kick, at: kick.at % 30 }, 19)
  findings = findings_of(recording, study_of(recording))
  expect findings.contains("slope may be off")
    == (first <= 210 and first + Int(kick.length) % 2 >= 200)
}

test "turning back counts from just the threshold, and until just 0.5 s after the lowest point" {
  (after, millihertz, is_warned) = each((0.5, 20.0, true), (0.5, 19.999, false), (0.6, 20.0, false))
  way = each(1.0, -1.0)
  found = study_of(record(3, 40, (_, time) => {
    way * (trip(min(time - 20.0, 5.0)) + pulse(time, 25.0 + after, 40.0, millihertz))
  }))

  expect found.fall?.extreme.sample == 250 and has_dip_at_extreme(found, 10) == is_warned
  expect has_dip_in_slope(found, 55) == is_warned
}

// The bad meters that can't be told from the grid, and so stay in the common frequency.
type Unsound = one_of_two_freezes | two_jump_together | one_creeps_and_returns

test "whatever bad meter stays in, stations that are over half the depth apart are named" (
  fault: Unsound,
  at: u8,
  size: u8,
  direction: Direction,
) {
  set_time_limit(120s)
  (from, millihertz) = (21.0 + F64(at % 64) / 10.0, 4.0 * F64(size))
  recording = record(if fault == :one_of_two_freezes { 2 } else { 4 }, 60, (station, time) => {
    own = match fault {
      :one_of_two_freezes => trip(min(time, from) - 20.0)
      :two_jump_together => trip(time - 20.0) - pulse(time, from, from + 3.0, millihertz)
      :one_creeps_and_returns =>
        trip(time - 20.0) - millihertz / 16.0 * max(4.0 - (time - from - 4.0).abs(), 0.0)
    }

    is_bad = station == 1 or (station == 2 and fault == :two_jump_together)
    -direction.sign() * if is_bad { own } else { trip(time - 20.0) }
  })

  found = study_of(recording)
  fall = found.fall else panic("there's a fall")
  readings = recording.stations.map(it => Int(it.readings[fall.extreme.sample]))
  depth = (found.members.sum(it => readings[it]) - 50_000_000 * found.members.size).abs()
  apart = if found.members.has(0) and found.members.has(1) {
    (readings[1] - readings[0]).abs()
  } else {
    0
  }

  pair = if readings[1] > readings[0] { "Bude and Ayr" } else { "Ayr and Bude" }
  findings = findings_of(recording, found)
  if 2 * apart * found.members.size > depth {
    expect findings.contains("{pair} were {(F64(apart) / 1000.0).to_fixed(0)} mHz apart")
  } else {
    expect not findings.contains("apart")
  }
}

test "a meter that was dropped before the lowest point isn't held against it" (
  at: u8,
  size: KickSize,
) {
  set_time_limit(120s)
  recording = record(3, 300, (station, time) => {
    slow_fall(time, 220.0, :fall)
      + only_at(station, 1, pulse(time, 30.0 + F64(at), 300.0, -F64(size)))
  }, rate: 5)

  expect not findings_of(recording, study_of(recording)).contains("apart")
}

test "stations that are just half the depth apart aren't warned of" {
  (off, is_warned) = each((75.0, false), (75.001, true))
  found = study_of(record(2, 40, (station, time) => {
    trip(min(time - 20.0, 5.0)) + [off, -off][station]
  }))

  expect found.fall?.extreme.sample == 250 and (found.spread is not none) == is_warned
}

test "a trip that's first seen as a kick the other way has the arrivals that it has without one" (
  kick: Throw,
  direction: Direction,
) {
  set_time_limit(120s)
  var recording = spreading_trip(-direction.sign())
  way: Direction = if direction == :fall { :rise } else { :fall }
  _ = throw_off(
    edit recording,
    Throw { ..kick, at: kick.at % 109, crewe: kick.crewe else 100, direction: way },
    10,
  )
  found = study_of(recording)
  expect found.listed_at == 200 and found.unseen.is_empty()
  expect found.arrivals.map(it => (it.arrival.station, Int(it.arrival.sample)))
    == [(0, 201), (1, 205), (2, 209), (3, 213)]
}
