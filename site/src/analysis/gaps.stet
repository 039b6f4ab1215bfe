// Missed readings. A short gap is bridged, so that the average doesn't lurch while a station is out
// of it. A long one can't be made good, and is only found.
import ../readings/recording { Rate, Recording, Station, fastest_rate, missed }

// The most missed readings that fit in 0.2 s.
pub fn longest_short_gap(rate: Rate) -> Size {
  claim result * 1000 <= 200 * rate < (result + 1) * 1000

  rate / 5
}

// `first_sample` is the first that was missed.
pub data Gap { key station: Int, first_sample: Int }

// The reading in microhertz. In a gap of up to `longest` samples it's on the line between the
// readings on either side, or at an end of the recording it's the one reading beside the gap.
pub fn bridged(station: Station, sample: Int, longest: Size) -> Int? {
  require longest <= fastest_rate
  claim if station.microhertz(sample) is some(own) { result == own }
  claim every first in sample - longest..=sample {
    if are_missed(station, first, first + longest) { result is none }
  }

  if not is_missed(station, sample) { return station.microhertz(sample) }
  var first = sample, last = sample
  while last - first < longest and is_missed(station, first - 1) { first -= 1 }
  while last - first < longest and is_missed(station, last + 1) { last += 1 }
  if last - first >= longest { return none }

  before = station.microhertz(first - 1) else return station.microhertz(last + 1)
  after = station.microhertz(last + 1) else before
  before + (after - before) * (sample - first + 1) / (last - first + 2)
}

pub fn with_short_gaps_bridged(take recording: Recording) -> Recording {
  claim result.sample_count == old recording.sample_count

  longest = longest_short_gap(recording.rate)
  for edit station in recording.stations {
    station.readings = List.filled_by(
      station.readings.size,
      sample => i32(bridged(station, sample, longest) else missed),
    )
  }

  recording
}

// Where the first gap of over `longest` samples began, of those that reach into a stretch.
pub fn first_long_gap(station: Station, from: Size, through: Int, longest: Size) -> Int? {
  require from <= through

  // No such gap goes unreported, or is passed over for a later one.
  claim every first in from - longest..=through {
    if are_missed(station, first, first + longest) { result is some(found) and found <= first }
  }

  claim if result is some(found) {
    found <= through
      and not is_missed(station, found - 1)
      and are_missed(station, found, max(found + longest, from))
  }

  var first: Int = from
  while is_missed(station, first) and is_missed(station, first - 1) { first -= 1 }
  for sample in from..=through + longest {
    invariant first <= sample and every earlier in first..sample { is_missed(station, earlier) }
    invariant not (is_missed(station, first) and is_missed(station, first - 1))

    if not is_missed(station, sample) { first = sample + 1 }
    if sample - first >= longest { return first }
  }

  none
}

// A sample outside the recording isn't part of a gap.
fn is_missed(station: Station, sample: Int) -> Bool {
  0 <= sample < station.readings.size and station.readings[sample] == missed
}

pub spec fn are_missed(station: Station, first: Int, last: Int) -> Bool {
  0 <= first
    and last < station.readings.size
    and every sample in first..=last { station.readings[sample] == 0 }
}
