// Recordings with known answers, for tests. They're written as formulas, and owe nothing to the
// made-up day's model of a grid.
import math { tau }
import random
import ./recording { Recording, Station, missed, to_reading }
import ./roster { Region }

pub const station_names: List<Text> = ["Ayr", "Bude", "Crewe", "Deal", "Ely", "Fleet"]

// `offset` gives each station's millihertz from 50 Hz at each time, or NaN for a missed reading.
pub fn record(
  stations: Size,
  seconds: Size,
  offset: fn(Int, F64) -> F64,
  rate: Int = 10,
) -> Recording {
  var all = List<Station>()
  for station in 0..stations {
    readings = List.filled_by(seconds * rate, sample => {
      millihertz = offset(station, F64(sample) / F64(rate))
      if millihertz.is_nan() { missed } else { to_reading(50.0 + millihertz / 1000.0) }
    })

    all.push(Station { name: station_names[station], readings })
  }

  Recording { stations: all, sample_count: seconds * rate, rate }
}

// From time 0, this falls at 60 mHz a second for 5 s, and then climbs back at 5 mHz a second.
pub fn trip(time: F64) -> F64 {
  if time <= 5.0 { -60.0 * max(time, 0.0) } else { min(-300.0 + 5.0 * (time - 5.0), 0.0) }
}

// From time 0, this falls at 50 mHz a second for 4 s, sinks at 2 mHz a second for 100 s more, and
// then climbs back at that pace.
pub fn sag(time: F64) -> F64 {
  if time <= 4.0 { -50.0 * max(time, 0.0) } else { min(-400.0 + 2.0 * (time - 104.0).abs(), 0.0) }
}

// From time 0, this falls at 100 mHz a second, and curves round to turn 184 mHz down at 5 s.
pub fn curved_trip(time: F64) -> F64 { -100.0 * max(time, 0.0) * (-max(time, 0.0) / 5.0).exp() }

// From time 0, this rises at 15 mHz a second for 2 s, and comes back at 1 mHz a second.
pub fn small_rise(time: F64) -> F64 { max(min(15.0 * time, 32.0 - time), 0.0) }

// This sinks at `pace` mHz a second for the `seconds` before time 0, and then stays there.
pub fn drift(time: F64, pace: F64 = 3.0, seconds: F64 = 3.4) -> F64 {
  -pace * (time + seconds).clamp(0.0, seconds)
}

// A trip at 20 s. From 22 s four stations swing, by amounts that add up to nothing.
pub fn swinging_trip(station: Int, time: F64) -> F64 {
  since = max(time - 22.0, 0.0)
  swing = (-0.08 * since).exp() * (tau * since / 2.5).sin()
  trip(time - 20.0) + [40.0, 20.0, -24.0, -36.0][station] * swing
}

// A trip at 20 s, near the three stations of the north, which swing against the one in the south.
pub fn northern_trip(station: Int, time: F64) -> F64 {
  since = max(time - 20.0, 0.0)
  swing = (-0.08 * since).exp() * (tau * since / 2.5).sin()
  trip(time - 20.0) + [-56.0, -48.0, -40.0, 24.0][station] * swing
}

// From time 0, North's four stations swing against South's two. It cancels in `six_in_regions`.
pub fn wide_swing(station: Int, time: F64, period: F64 = 3.0, fading: F64 = 0.08) -> F64 {
  since = max(time, 0.0)
  [44.0, 42.0, 38.0, 36.0, -21.0, -19.0][station] * (-fading * since).exp()
    * (tau * since / period).sin()
}

// A swing of height 1 that begins at time 0. `damping` is its damping ratio.
pub fn ringing(time: F64, period: F64, damping: F64) -> F64 {
  if time <= 0.0 { return 0.0 }
  speed = tau / period
  (-damping / (1.0 - damping * damping).sqrt() * speed * time).exp() * (speed * time).sin()
}

// `height` from one time until just before another, and otherwise 0.
pub fn pulse(time: F64, from: F64, to: F64, height: F64) -> F64 {
  if from - 0.001 < time < to - 0.001 { height } else { 0.0 }
}

// Four stations are thrown downward, each by its own amount, from one time until just before
// another.
pub fn kick(station: Int, time: F64, from: F64, to: F64) -> F64 {
  pulse(time, from, to, [-800.0, -500.0, -300.0, -200.0][station])
}

pub fn only_at(station: Int, wanted: Int, value: F64) -> F64 {
  if station == wanted { value } else { 0.0 }
}

// Noise that's the same on every run, with a standard deviation of 1.
pub fn hiss(station: Int, time: F64) -> F64 {
  var rng = random.stream(station, (time * 1000.0).round().to_int_clamped())
  rng.normal()
}

// Files of regions, named for how many stations North and South have.
pub const three_and_one = """
  station,region,inertia
  Ayr,North,100
  Bude,North,100
  Crewe,North,100
  Deal,South,200
  """

pub const four_and_two = """
  station,region,inertia
  Ayr,North,100
  Bude,North,100
  Crewe,North,100
  Deal,North,100
  Ely,South,200
  Fleet,South,200
  """

// The same two, as they are measured by.
pub const four_in_regions: List<Region> = [
  Region { name: "North", inertia: 100.0, stations: [0, 1, 2] },
  Region { name: "South", inertia: 200.0, stations: [3] },
]

pub const six_in_regions: List<Region> = [
  Region { name: "North", inertia: 100.0, stations: [0, 1, 2, 3] },
  Region { name: "South", inertia: 200.0, stations: [4, 5] },
]
