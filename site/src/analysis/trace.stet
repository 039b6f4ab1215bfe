// A stretch of frequency in hertz, and the plain measurements that can be made on one.
import ../readings/recording { Recording, microhertz_per_hertz }
import ./gaps { bridged, longest_short_gap }
import ./sighting { Direction }

pub data Point { sample: Int, hertz: F64 }

// A value is NaN where there was no reading. `at` and `points` keep that from spreading.
pub type Trace { pub readonly first: Size, values: List<F64> }

// It has the samples from `from` until just before `to`, as far as the recording does.
pub fn Trace.of(recording: Recording, from: Int, to: Int, hertz_at: fn(Int) -> F64?) -> Trace {
  first = max(from, 0)
  size = max(min(to, recording.sample_count) - first, 0)
  Trace { first, values: List.filled_by(size, offset => hertz_at(first + offset) else F64.nan()) }
}

// The average of some stations, from sample `from` until just before `to`. A station counts at
// the samples where it has a reading, and through any gap of up to `bridge` samples.
pub fn average(
  recording: Recording,
  stations: [Int],
  from: Int,
  to: Int,
  bridge: Size = 0,
) -> Trace {
  claim result.covers(recording, from, to)

  // Without a bridge, it has no value where none of the stations has a reading.
  claim every sample in result.first..result.end() {
    if bridge == 0 and result.at(sample) is not none { has_reading(recording, stations, sample) }
  }

  Trace.of(recording, from, to, sample => average_at(recording, stations, sample, bridge))
}

// Their plain average, with each short gap bridged.
pub fn bridged_average(recording: Recording, stations: [Int], from: Int, to: Int) -> Trace {
  average(recording, stations, from, to, bridge: longest_short_gap(recording.rate))
}

fn average_at(recording: Recording, stations: [Int], sample: Int, bridge: Size) -> F64? {
  claim if bridge == 0 and result is not none { has_reading(recording, stations, sample) }

  var total = 0.0, count = 0.0
  for station in stations {
    total += F64(bridged(recording.stations[station], sample, bridge) else continue)
    count += 1.0
  }

  if count > 0.0 { total / count / microhertz_per_hertz } else { none }
}

// It has a place for just those samples from `from` until before `to` that the recording has.
pub spec fn Trace.covers(self, recording: Recording, from: Int, to: Int) -> Bool {
  @first == max(from, 0) and @end() == max(min(to, recording.sample_count), @first)
}

pub spec fn has_reading(recording: Recording, stations: [Int], sample: Int) -> Bool {
  any station in stations {
    0 <= station < recording.stations.size
      and 0 <= sample < recording.stations[station].readings.size
      and recording.stations[station].readings[sample] != 0
  }
}

// Takes another trace's values, from where that one begins.
pub fn Trace.continue_with(edit self, rest: Trace) {
  require @first <= rest.first <= @end()

  @values.truncate(rest.first - @first)
  @values.extend(rest.values)
}

// The same values, `samples` later.
pub fn Trace.moved(take self, samples: Int) -> Trace {
  Trace { first: @first + samples, values: @values }
}

pub fn Trace.pass_over(edit self, samples: [Int]) {
  claim @first == old @first and @end() == old @end()
  claim every sample in samples { @at(sample) is none }
  claim every sample in @first..@end() {
    samples.has(sample) or @at(sample) == (old self).at(sample)
  }

  for sample in samples {
    if @first <= sample < @end() { @values[sample - @first] = F64.nan() }
  }
}

pub fn Trace.end(self) -> Int { @first + @values.size }

pub fn Trace.at(self, sample: Int) -> F64? {
  if not (@first <= sample < @end()) { return none }
  value = @values[sample - @first]
  if value.is_nan() { none } else { value }
}

// The readings from `from` to `through`, with both ends.
pub fn Trace.points(self, from: Int, through: Int) -> List<Point> {
  claim result.is_empty() == @is_blank(from, through)

  var points = List<Point>()
  for sample in max(from, @first)..min(through + 1, @end()) {
    points.push(Point { sample, hertz: @at(sample) else continue })
  }

  points
}

pub spec fn Trace.is_blank(self, from: Int, through: Int) -> Bool {
  every sample in max(from, @first)..min(through + 1, @end()) { @at(sample) is none }
}

// The samples from `from` until just before `to`, without anything that lasts no more than
// `longest`. Each is the middle one of itself and the values that far to either side.
pub fn Trace.despiked(self, from: Int, to: Int, longest: Size) -> Trace {
  first = max(from, @first)
  Trace {
    first,
    values: List.filled_by(max(min(to, @end()) - first, 0), offset => {
      here = @at(first + offset) else return F64.nan()
      (before, after) = (@at(first + offset - longest), @at(first + offset + longest))
      (a, b) = (before else after else here, after else before else here)
      here.clamp(min(a, b), max(a, b))
    }),
  }
}

// How many hertz it goes a fall's way, or a rise's, between two samples. It's none if either is
// blank.
pub fn Trace.fallen(self, from: Int, to: Int, direction: Direction) -> F64? {
  direction.sign() * ((try @at(to)) - (try @at(from)))
}

// The first and the last samples from `from` to `through` that aren't blank. It takes two.
pub fn Trace.ends_within(self, from: Int, through: Int) -> (Int, Int)? {
  var first = from, last = through
  while first < last and @at(first) is none { first += 1 }
  while first < last and @at(last) is none { last -= 1 }
  if first < last { (first, last) } else { none }
}

// The highest value less the lowest, from `from` to `through`, in hertz. It's 0 if there are none.
pub fn Trace.reach(self, from: Int, through: Int) -> F64 {
  start = (from - @first).clamp(0, @values.size)
  end = (through + 1 - @first).clamp(start, @values.size)
  values = @values[start..end].filter(value => not value.is_nan())
  (values.max() else 0.0) - (values.min() else 0.0)
}

pub fn mean_hertz(points: [Point]) -> F64? {
  if points.is_empty() { none } else { points.sum(point => point.hertz) / F64(points.size) }
}

// A straight line, given by its height at the sample `middle`.
pub data Line { middle: F64, hertz: F64, hertz_per_sample: F64 }

pub fn Line.at(self, sample: Int) -> F64 { @hertz + @hertz_per_sample * (F64(sample) - @middle) }

pub fn Line.hertz_per_second(self, rate: Int) -> F64 { @hertz_per_sample * F64(rate) }

// The least-squares line. It takes two points to make one.
pub fn fit_line(points: [Point]) -> Line? {
  if points.size < 2 { return none }
  hertz = try mean_hertz(points)
  middle = points.sum(point => F64(point.sample)) / F64(points.size)
  spread = points.sum(point => (F64(point.sample) - middle).powi(2))
  lean = points.sum(point => (F64(point.sample) - middle) * (point.hertz - hertz))
  Line { middle, hertz, hertz_per_sample: lean / spread }
}

// The root mean square of the points' distances from a line.
pub fn scatter(points: [Point], line: Line) -> F64 {
  squares = points.sum(point => (point.hertz - line.at(point.sample)).powi(2))
  (squares / F64(max(points.size, 1))).sqrt()
}
