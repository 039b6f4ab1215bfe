// Finds the readings that were thrown off for an instant, as by a short circuit, and makes a copy
// of a stretch without them.
import ../readings/recording { Rate, Recording, Station, missed }
import ./durations { lead_seconds }
import ./gaps { bridged, longest_short_gap }
import ./noise { noise_jump_at }
import ./sighting { jump_seconds }

const smallest_kick_microhertz = 5000

// A kick strays this many times as far from a station's course as the readings beside it do. The
// edge of a step, the turn of a fall and the crest of a swing all stray less.
const times_farther = 3.0

// The samples in 0.2 s.
pub fn longest_kick(rate: Rate) -> Size { rate / 5 }

// Readings that were thrown off within 0.2 s of one another. The samples are in order.
pub data Kick { samples: List<Int>, stations: List<Int> }

// If it isn't, it's a spike of one meter's own.
pub fn Kick.is_shared(self) -> Bool { @stations.size >= 2 }

// A stretch with a stand-in for each reading that was thrown off. Its `recording` counts
// samples from `offset`, but its kicks have the samples of the whole recording.
pub data Steadied { recording: Recording, offset: Size, kicks: List<Kick> }

pub fn Steadied.new(recording: Recording, from: Int, to: Int) -> Steadied {
  claim result.offset == max(from, 0)
  claim result.offset + result.recording.sample_count == min(to, recording.sample_count)
  claim result.keeps_gaps_of(recording)

  (offset, longest) = (max(from, 0), longest_kick(recording.rate))
  var excerpt = recording.excerpt(offset, min(to, recording.sample_count))
  var thrown = List<(Int, Int)>()
  for position, station in excerpt.stations {
    thrown.extend(thrown_samples(station, longest).map(sample => (offset + sample, position)))
  }

  // A shared kick is taken out at every station, as one may be too noisy or broken up to show it.
  kicks = grouped(thrown.sorted(), longest)
  for position, edit station in excerpt.stations {
    own = kicks.filter(kick => kick.is_shared() or kick.stations.has(position))
    samples = own.flat_map(kick => kick.samples.map(sample => sample - offset))
    smooth_over(
      edit station,
      samples.filter(sample => station.microhertz(sample) is not none),
      longest,
    )
  }

  Steadied { recording: excerpt, offset, kicks }
}

// From the lead up to a jump that was `noticed`, until the sample `to`. The margins let a jump be
// seen right up to each end, but are too short to show a neighbor's.
pub fn Steadied.round_jump(recording: Recording, noticed: Int, to: Int) -> Steadied {
  margin = jump_seconds * recording.rate
  Steadied(recording, noticed - lead_seconds * recording.rate - margin, to + margin)
}

// A station's reading in the copy, at a sample of the whole recording. A short gap is bridged.
pub fn Steadied.microhertz(self, station: Int, sample: Int) -> Int? {
  bridged(@recording.stations[station], sample - @offset, longest_short_gap(@recording.rate))
}

// A missed reading gets no stand-in.
pub spec fn Steadied.keeps_gaps_of(self, whole: Recording) -> Bool {
  @recording.stations.size == whole.stations.size
    and every position, station in @recording.stations {
      every sample, reading in station.readings {
        reading == 0 or whole.stations[position].microhertz(@offset + sample) is not none
      }
    }
}

// One calm side isn't enough, or the first crest of a fast swing would do. But two kicks close
// together mustn't hide each other, so a reading with one calm side isn't held against another.
fn thrown_samples(station: Station, longest: Size) -> List<Int> {
  smallest = F64(max(smallest_kick_microhertz, noise_jump_at(station)))
  (width, nobody) = (max(longest, 2), Set<Int>())
  var suspects = Set<Int>(), chords = List<Chord>(), last_uneven = -longest
  for last in 0..station.readings.size {
    if not is_level(station, last, longest, smallest / 2.0) { last_uneven = last }
    if last - last_uneven >= longest { continue }
    chord = chord_across(station, last - longest + 1, last, longest) else continue
    strayed = chord.farthest(station, chord.from + 1, chord.to, nobody) else continue
    if strayed < smallest { continue }
    calmer = chord.beside(station, width, nobody).min() else continue
    if strayed < times_farther * calmer { continue }
    for sample in chord.strays(station, max(smallest, times_farther * calmer)) {
      _ = suspects.add(sample)
    }

    chords.push(chord)
  }

  var thrown = Set<Int>()
  for chord in chords {
    rougher = chord.beside(station, width, suspects).max() else 0.0
    for sample in chord.strays(station, max(smallest, times_farther * rougher)) {
      _ = thrown.add(sample)
    }
  }

  thrown.keys()
}

// A quick way past the many readings that can't be part of a kick.
fn is_level(station: Station, sample: Int, longest: Size, band: F64) -> Bool {
  now = station.microhertz(sample) else return true
  before = station.microhertz(sample - longest) else return false
  after = station.microhertz(sample + longest) else return false
  F64(max((now - before).abs(), (now - after).abs())) < band
}

// The straight line through two of a station's readings, in microhertz.
data Chord { from: Int, to: Int, start: F64, per_sample: F64 }

fn chord_across(station: Station, first: Int, last: Int, longest: Size) -> Chord? {
  chord_through(
    try nearest_reading(station, first - 1, -1, longest),
    try nearest_reading(station, last + 1, 1, longest),
  )
}

// The chord over 0.4 s of the readings on one side of a hole. It starts at the nearest.
fn chord_outside(station: Station, sample: Int, way: Int, longest: Size) -> Chord? {
  near = try nearest_reading(station, sample, way, 3 * longest)
  chord_through(near, try nearest_reading(station, near.0 + 2 * way * longest, way, longest))
}

fn chord_through(first: (Int, Int), second: (Int, Int)) -> Chord {
  ((from, start), (to, end)) = (first, second)
  Chord { from, to, start: F64(start), per_sample: F64(end - start) / F64(to - from) }
}

// The sample and its reading, looking earlier or later across a short gap.
fn nearest_reading(station: Station, sample: Int, way: Int, longest: Size) -> (Int, Int)? {
  for step in 0..=longest {
    if station.microhertz(sample + way * step) is some(it) { return (sample + way * step, it) }
  }

  none
}

fn Chord.at(self, sample: Int) -> F64 { @start + @per_sample * F64(sample - @from) }

fn Chord.distance(self, station: Station, sample: Int) -> F64? {
  (F64(try station.microhertz(sample)) - @at(sample)).abs()
}

// It's none if there's no reading from `from` until just before `to`, but for those excused.
fn Chord.farthest(self, station: Station, from: Int, to: Int, excused: Set<Int>) -> F64? {
  var most = -1.0
  for sample in from..to {
    distance = @distance(station, sample) else continue
    if distance > most and (excused.is_empty() or not excused.has(sample)) { most = distance }
  }

  if most < 0.0 { none } else { most }
}

// How far the readings get from the chord, on each side that has any.
fn Chord.beside(self, station: Station, width: Int, excused: Set<Int>) -> List<F64> {
  [@from - width, @to + 1].filter_map(first => @farthest(station, first, first + width, excused))
}

// The readings between its ends that are at least this far from it.
fn Chord.strays(self, station: Station, least: F64) -> List<Int> {
  List
    .filled_by(@to - @from - 1, step => @from + 1 + step)
    .filter(sample => @distance(station, sample) is some(distance) and distance >= least)
}

// For timing the start of a fall, which a straight line across a short gap would put early.
pub fn with_stand_ins_for_short_gaps(take recording: Recording) -> Recording {
  longest = longest_short_gap(recording.rate)
  for edit station in recording.stations {
    var samples = List<Int>()
    for sample, reading in station.readings {
      if reading == missed and bridged(station, sample, longest) is not none {
        samples.push(sample)
      }
    }

    smooth_over(edit station, samples, longest)
  }

  recording
}

// There may also be a short gap on each side, but those readings stay missed.
fn smooth_over(edit station: Station, samples: [Int], longest: Size) {
  for sample in samples { station.readings[sample] = missed }
  stand_ins = samples.map(sample => stand_in(station, sample, longest))
  for position, sample in samples {
    if stand_ins[position] is some(microhertz) { station.readings[sample] = i32(microhertz) }
  }
}

// A straight line across a kick would cut the corner where a fall begins, and so start it early.
// The middle one of that line and the chords on its two sides follows the corner. It's kept
// between the readings on either side, so that it can't make a new low.
fn stand_in(station: Station, sample: Int, longest: Size) -> Int? {
  across = try bridged(station, sample, 3 * longest)
  before = chord_outside(station, sample, -1, longest) else return across
  after = chord_outside(station, sample, 1, longest) else return across
  middle = within(F64(across), before.at(sample), after.at(sample))

  // Under half a sample's worth of the fall may only be noise, or the fall's own curve.
  has_begun = (middle - before.start).abs() >= after.per_sample.abs() / 2.0
  within(if has_begun { middle } else { before.start }, before.start, after.start)
    .round()
    .to_int_clamped()
}

fn within(value: F64, a: F64, b: F64) -> F64 { value.clamp(min(a, b), max(a, b)) }

// Each of `thrown` is a sample and a station, in order.
fn grouped(thrown: [(Int, Int)], longest: Size) -> List<Kick> {
  var kicks = List<Kick>()
  for position, (sample, station) in thrown {
    if position == 0 or sample - thrown[position - 1].0 > longest {
      kicks.push(Kick { samples: [], stations: [] })
    }

    edit kick = kicks[kicks.size - 1]
    if kick.samples.last() != sample { kick.samples.push(sample) }
    if not kick.stations.has(station) { kick.stations.push(station) }
  }

  kicks
}
