// Frequency readings from several stations, all taken on one clock.
import time

// Readings are whole microhertz, so that a comparison with a threshold is exact.
pub const microhertz_per_hertz = 1_000_000.0

// An amount that's worked out from readings is rounded like them, before it's set against a
// threshold.
pub fn whole_microhertz(hertz: F64) -> F64 { (hertz * microhertz_per_hertz).round() }

// No running grid is at 0 Hz, so that stands for a missed reading, as it does in many meters.
pub const missed: i32 = 0

// Samples a second. Any slower, and a fast swing would pass for a slow one.
pub const slowest_rate = 5
pub const fastest_rate = 240
pub type Rate = Int where slowest_rate <= it <= fastest_rate

const ms_per_day = 86_400_000

pub data Station { name: Text, readings: List<i32> }

// The reading in microhertz. It's none if it was missed, or is outside the recording.
pub fn Station.microhertz(self, sample: Int) -> Int? {
  if 0 <= sample < @readings.size and @readings[sample] != missed {
    Int(@readings[sample])
  } else {
    none
  }
}

pub fn Station.hertz(self, sample: Int) -> F64? {
  F64(try @microhertz(sample)) / microhertz_per_hertz
}

pub fn to_reading(hertz: F64) -> i32 {
  i32((hertz * microhertz_per_hertz).round().to_int_clamped(1, 2_000_000_000))
}

pub data Recording {
  stations: List<Station>,
  sample_count: Size,
  rate: Rate,
  nominal_hertz: F64 = 50.0,
  date: time.Date? = none,
  // The first sample's time, counted from midnight.
  start_ms: Int = 0,
}

pub fn Recording.every_station(self) -> List<Int> {
  List.filled_by(@stations.size, station => station)
}

pub fn Recording.names(self, stations: [Int]) -> List<Text> {
  stations.map(station => @stations[station].name)
}

// A copy of the samples from `from` until just before `to`.
pub fn Recording.excerpt(self, from: Size, to: Size) -> Recording {
  Recording {
    stations: @stations.map(it => Station { name: it.name, readings: it.readings[from..to] }),
    sample_count: to - from,
    rate: @rate,
    nominal_hertz: @nominal_hertz,
    date: @date,
    start_ms: @ms_at(from),
  }
}

// The number of samples that's nearest to a length of time.
pub fn Recording.samples_in(self, seconds: F64) -> Int {
  (seconds * F64(@rate)).round().to_int_clamped()
}

pub fn Recording.seconds_in(self, samples: Int) -> F64 { F64(samples) / F64(@rate) }

// A sample's time, in milliseconds from the first day's midnight.
pub fn Recording.ms_at(self, sample: Int) -> Int {
  @start_ms + (sample * 1000 + @rate / 2).floor_div(@rate)
}

// How many decimals of a second it takes to tell the samples apart.
pub fn Recording.decimals(self) -> Int {
  if 10 % @rate == 0 { 1 } else if 100 % @rate == 0 { 2 } else { 3 }
}

// A sample's time of day, such as "14:05:09.3".
pub fn Recording.clock_at(self, sample: Int) -> Text { clock(@ms_at(sample), @decimals()) }

pub fn clock(ms: Int, decimals: Int) -> Text {
  at = time.TimeOfDay.from_ms_since_midnight(ms.floor_mod(ms_per_day))
  whole = "{at.hour.zero_pad(2)}:{at.minute.zero_pad(2)}:{at.second.zero_pad(2)}"
  if decimals == 0 { whole } else { "{whole}.{at.ms.zero_pad(3).first_bytes(decimals)}" }
}

test "a missed reading and one outside the recording are both none" {
  station = Station { name: "Ayr", readings: [to_reading(49.95), missed] }
  expect station.microhertz(0) == 49_950_000 and station.hertz(0) == 49.95
  expect station.hertz(1) is none and station.hertz(2) is none and station.hertz(-1) is none
}

test "the clock has as many decimals as the rate needs, and passes midnight" {
  recording = Recording { stations: [], sample_count: 0, rate: 10, start_ms: 86_399_000 }
  expect recording.clock_at(3) == "23:59:59.3"
  expect recording.clock_at(25) == "00:00:01.5"
  expect Recording { ..recording, rate: 50 }.clock_at(3) == "23:59:59.06"
  expect Recording { ..recording, rate: 30 }.clock_at(2) == "23:59:59.067"
}
