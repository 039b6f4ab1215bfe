// Draws trips that come after a rise. Each test is tried upside down too.
import random
import ../readings/recording { Recording }
import ../readings/roster { Region }
import ../readings/signals {
  only_at, pulse, record, ringing, sag, six_in_regions, small_rise, trip, wide_swing,
}
import ./sighting { Direction }
import ./studies { studies_of }
import ./study { Study }

// Six stations, which are turned over if the trip's `direction` is a rise.
fn facing(direction: Direction, seconds: Size, offset: fn(Int, F64) -> F64) -> Recording {
  record(6, seconds, (station, time) => -direction.sign() * offset(station, time))
}

// Each one's extreme, in whole millihertz from 50 Hz, and the right way up.
fn extremes_of(all: [Study], direction: Direction) -> List<Int> {
  all.filter_map(it => {
    (-1000.0 * direction.sign() * ((try it.fall).extreme.hertz - 50.0)).round().to_int()
  })
}

type Rise = lasting | passing | surge | swing

fn Rise.at(self, station: Int, time: F64, height: F64) -> F64 {
  match self {
    :lasting => height * time.clamp(0.0, 1.0)
    :passing => height * max(1.0 - (time - 1.0).abs(), 0.0)
    :surge => pulse(time, 0.0, 0.4, height)
    :swing => height / 44.0 * wide_swing(station, time)
  }
}

test "a trip that goes farther below than a rise went above is listed, with its lowest point" (
  seed: Int,
  rise: Rise,
  direction: Direction,
  has_regions: Bool,
) {
  set_time_limit(300s)
  var rng = random.new(seed)
  (height, at) = (25.0 + 110.0 * rng.float(), F64(100 + rng.below(each(40, 690))) / 10.0)
  regions: List<Region> = if has_regions { six_in_regions } else { [] }
  recording = facing(direction, at.to_int_clamped() + 9, (station, time) => {
    trip(time - at) + rise.at(station, time - 10.0, height)
  })

  all = studies_of(recording, regions: regions, only: :grid_wide)

  // A swing's stations are at 20 mHz for each 44 in a plain average, and cancel with regions.
  share = if rise != :swing { 1.0 } else if has_regions { 0.0 } else { 20.0 / 44.0 }
  lowest = List
      .filled_by(90, step => at + F64(step) / 10.0)
      .filter(time => time < at.floor() + 8.95)
      .map(time => trip(time - at) + share * rise.at(0, time - 10.0, height))
      .min()
    else panic("there are readings")
  expect all.size <= 2 and all.last()?.sighting.direction == direction
  expect F64(extremes_of(all, direction).last() else 0).is_near(lowest, 0.51)
}

test "a trip counts from its own start, and the rise is listed if it began over 2 s before" (
  seed: Int,
  direction: Direction,
) {
  set_time_limit(300s)
  var rng = random.new(seed)
  (start, size) = (each(rng.between(115, 140), rng.between(140, 790)), 1.0 + 3.0 * rng.float())
  recording = facing(direction, start / 10 + 9, (_, time) => {
    size * (small_rise(time - 10.0) + trip(time - F64(start) / 10.0))
  })

  all = studies_of(recording, only: :grid_wide)
  expect all.map(it => it.sighting.direction)
    == if start > 120 { [direction.opposite(), direction] } else { [direction] }

  // Once the grid is calm again the arrivals give the start, which can be a sample later.
  found = all[all.size - 1]
  expect found.fall?.onset == found.listed_at
  expect start <= found.listed_at <= start + Int(start > 220)
  if start > 120 { expect all[0].common.end() == start + 1 }
}

test "a trip at a swing's first crest doesn't count from where the swing began" (
  direction: Direction,
) {
  recording =
    facing(direction, 30, (station, time) => trip(time - 11.0) + wide_swing(station, time - 10.0))
  all = studies_of(recording, only: :grid_wide)
  expect all.map(it => it.fall?.onset) == [some(110)]
}

test "a fall is only listed after a rise if it goes farther below than that went above" (
  direction: Direction,
) {
  (below, expected) = each<(F64, List<Int>)>((0.0, [100]), (99.0, [100]), (101.0, [100, -101]))
  recording = facing(direction, 60, (_, time) => {
    100.0 * (time - 10.0).clamp(0.0, 1.0) - (100.0 + below) * (time - 20.0).clamp(0.0, 1.0)
  })

  all = studies_of(recording, only: :grid_wide)
  expect extremes_of(all, direction) == expected
}

test "a slow fall after a rise is followed to its turn" (direction: Direction) {
  recording = facing(direction, 200, (_, time) => {
    Rise.passing.at(0, time - 10.0, 380.0) + sag(time - 30.0)
  })

  all = studies_of(recording, only: :grid_wide)
  expect extremes_of(all, direction) == [380, -400]
}

test "a trip after a rise has a minute of its own, and may be followed by a larger rise" (
  direction: Direction,
) {
  (later, expected) = each<(F64, List<Int>)>((0.5, [30, -300]), (-3.0, [30, -300, 900]))
  recording = facing(direction, 150, (_, time) => {
    small_rise(time - 10.0) + trip(time - 50.0) + later * trip(time - 115.0)
  })

  all = studies_of(recording, only: :grid_wide)
  expect extremes_of(all, direction) == expected
}

test "a kick or one meter's jump, wherever it comes, neither hides a trip nor makes one" (
  seed: Int,
  has_trip: Bool,
  is_kick: Bool,
  direction: Direction,
) {
  set_time_limit(300s)
  var rng = random.new(seed)
  at = F64(each(rng.between(20, 90), rng.between(140, 290), rng.between(310, 340))) / 10.0
  height = (500.0 + 2000.0 * rng.float()) * if rng.chance(0.5) { 1.0 } else { -1.0 }
  recording = facing(direction, 40, (station, time) => {
    fault = if is_kick {
      pulse(time, at, at + 0.2, height)
    } else {
      only_at(station, 1, pulse(time, at, at + 5.0, height))
    }

    fault + Rise.passing.at(0, time - 10.0, 60.0) + if has_trip { trip(time - 30.0) } else { 0.0 }
  })

  all = studies_of(recording, only: :grid_wide)
  expect extremes_of(all, direction) == if has_trip { [60, -300] } else { [60] }
}

test "a brief surge in a trip, however high, doesn't cut it short" (
  tenths: u8,
  size: u8,
  direction: Direction,
) {
  set_time_limit(300s)
  at = 10.5 + F64(tenths % 40) / 10.0
  seconds = each(0.3, 0.5)
  recording = facing(direction, 20, (_, time) => {
    trip(time - 10.0) + pulse(time, at, at + seconds, 10.0 * F64(size))
  })

  all = studies_of(recording, only: :grid_wide)
  expect extremes_of(all, direction) == [-300]
}

test "a grid-wide swing that lasts or grows isn't listed again for each of its turns" {
  (period, damping) = (each(3.0, 7.0), each(0.0, -0.004))
  recording =
    facing(:fall, 300, (_, time) => 30.0 * ringing(time - 10.0, period, damping) - 0.01 * time)
  all = studies_of(recording, only: :grid_wide)
  expect all.size == 1
}
