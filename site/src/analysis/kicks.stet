// Finds the readings that were thrown off for an instant, as by a short circuit, and makes a copy
// of a stretch without them.
import ../readings/recording { Rate, Recording, Station, missed }
import ./gaps { bridged }
import ./noise { noise_jump_at }

const smallest_kick_microhertz = 5000

// A kick strays this many times as far from a station's course as the readings beside it do. The
// edge of a step, the turn of a fall and the crest of a swing all stray less.
const times_farther = 3

// The samples in 0.2 s.
fn longest_kick(rate: Rate) -> Size { rate / 5 }

// Readings that were thrown off within 0.2 s of one another. The samples are in order.
pub data Kick { samples: List<Int>, stations: List<Int> }

// If it isn't, it's a spike of one meter's own.
pub fn Kick.is_shared(self) -> Bool { @stations.size >= 2 }

// A stretch with a straight line in place of whatever was thrown off. Its `recording` counts
// samples from `offset`, but its kicks have the samples of the whole recording.
pub data Steadied { recording: Recording, offset: Int, kicks: List<Kick> }

pub fn Steadied.new(recording: Recording, from: Int, to: Int) -> Steadied {
  (offset, longest) = (max(from, 0), longest_kick(recording.rate))
  var excerpt = recording.excerpt(offset, min(to, recording.sample_count))
  var thrown = List<(Int, Int)>()
  for position, edit station in excerpt.stations {
    samples = thrown_samples(station, longest)
    smooth_over(edit station, samples, longest)
    thrown.extend(samples.map(sample => (offset + sample, position)))
  }

  Steadied { recording: excerpt, offset, kicks: grouped(thrown.sorted(), longest) }
}

// One calm side isn't enough, or the first crest of a fast swing would do. But two kicks close
// together mustn't hide each other, so a reading with one calm side isn't held against another.
fn thrown_samples(station: Station, longest: Size) -> List<Int> {
  smallest = max(smallest_kick_microhertz, noise_jump_at(station))
  nobody = Set<Int>()
  var suspects = List<Int>()
  for sample in 0..station.readings.size {
    if is_level(station, sample, longest, smallest / 2) { continue }
    if stands_out(station, sample, longest, smallest, nobody, sides => sides.has(:calm)) {
      suspects.push(sample)
    }
  }

  excused = Set.of(suspects)
  suspects.filter(
    sample => stands_out(
      station,
      sample,
      longest,
      smallest,
      excused,
      sides => not sides.has(:rough),
    )
  )
}

// A quick way past the many readings that can't be part of a kick.
fn is_level(station: Station, sample: Int, longest: Size, within: Int) -> Bool {
  now = station.microhertz(sample) else return true
  before = station.microhertz(sample - longest) else return false
  after = station.microhertz(sample + longest) else return false
  (now - before).abs() < within and (now - after).abs() < within
}

// The straight line through two of a station's readings.
data Course { from: Int, to: Int, start: Int, end: Int }

// How well the readings beyond one end of a course keep to it.
type Side = calm | rough | empty

// Draws a course across each 0.2 s that holds the sample, and looks beside those that it strays
// from.
fn stands_out(
  station: Station,
  sample: Int,
  longest: Size,
  smallest: Int,
  excused: Set<Int>,
  will_do: fn([Side]) -> Bool,
) -> Bool {
  for first in sample - longest + 1..=sample {
    (from, start) = nearest_reading(station, first - 1, -1, longest) else continue
    (to, end) = nearest_reading(station, first + longest, 1, longest) else continue
    course = Course { from, to, start, end }
    strayed = course.distance(station, sample) else return false
    if strayed < smallest { continue }
    (width, within) = (max(longest, 2), strayed / times_farther)
    before = course.side(station, from - width, from, within, excused)
    after = course.side(station, to + 1, to + 1 + width, within, excused)
    if will_do([before, after]) { return true }
  }

  false
}

// The sample and its reading, looking earlier or later across a short gap.
fn nearest_reading(station: Station, sample: Int, way: Int, longest: Size) -> (Int, Int)? {
  for step in 0..=longest {
    if station.microhertz(sample + way * step) is some(it) { return (sample + way * step, it) }
  }

  none
}

fn Course.distance(self, station: Station, sample: Int) -> Int? {
  on_course = @start + (@end - @start) * (sample - @from) / (@to - @from)
  ((try station.microhertz(sample)) - on_course).abs()
}

fn Course.side(self, station: Station, from: Int, to: Int, within: Int, excused: Set<Int>) -> Side {
  var side = Side.empty
  for sample in from..to {
    distance = @distance(station, sample) else continue
    if distance > within and not excused.has(sample) { return :rough }
    side = :calm
  }

  side
}

// The line may also have to cross a short gap on each side, but those readings stay missed.
fn smooth_over(edit station: Station, samples: [Int], longest: Size) {
  for sample in samples { station.readings[sample] = missed }
  line = samples.map(sample => bridged(station, sample, 3 * longest))
  for position, sample in samples {
    if line[position] is some(microhertz) { station.readings[sample] = i32(microhertz) }
  }
}

// Each of `thrown` is a sample and a station, in order.
fn grouped(thrown: [(Int, Int)], longest: Size) -> List<Kick> {
  var kicks = List<Kick>()
  for position, (sample, station) in thrown {
    if position == 0 or sample - thrown[position - 1].0 > longest {
      kicks.push(Kick { samples: [], stations: [] })
    }

    edit kick = kicks[kicks.size - 1]
    if kick.samples.last() != sample { kick.samples.push(sample) }
    if not kick.stations.has(station) { kick.stations.push(station) }
  }

  kicks
}
