// Reasons to doubt a fall's start, its slope, its lowest point or its arrivals. None of them
// changes a figure. They're only warned of, though some withhold the power lost.
import ../readings/recording { Rate, Recording, microhertz_per_hertz, whole_microhertz }
import ./drift { Approach }
import ./fall { Fall, longest_dip, turns_back }
import ./sighting { jump_seconds }
import ./study { Study }
import ./trace { Point, Trace, average }

// A start may be early if the fall is this many times as steep in a later one of its first seconds.
const times_steeper = 3.0
const first_seconds = 4

// The samples in 0.2 s. A surge or a dip can end within that, and a fall or a swing can't.
fn longest_edge(rate: Rate) -> Size { rate / 5 }

// How far the common frequency had already gone in the 2 s before the fall's start, if that's over
// half the threshold.
pub fn head_start_hertz(found: Study, rate: Rate) -> F64? {
  fall = try found.fall
  before = before_start(found, fall, rate)
  highest = try before.min_by(it => fall.direction.sign() * it.hertz)
  hertz = ((try before.last()).hertz - highest.hertz).abs()
  if 2.0 * whole_microhertz(hertz) > F64(found.threshold) { hertz } else { none }
}

fn before_start(found: Study, fall: Fall, rate: Rate) -> List<Point> {
  found.common.points(fall.onset - jump_seconds * rate, fall.onset)
}

// In some second of the first four, it falls by over half the threshold, and over three times as
// far as in the first. If the first lacks a value at either end, it's taken to keep the pace of the
// rest.
pub fn may_start_early(found: Study, rate: Rate) -> Bool {
  (fall, common) = (found.fall else return false, found.common)
  (from, to) = common.ends_within(fall.onset, fall.onset + rate) else return false
  at_first = whole_microhertz(common.fallen(from, to, fall.direction) else return false)
  for sample in fall.onset + 1..=fall.onset + (first_seconds - 1) * rate {
    (first, last) = common.ends_within(sample, sample + rate) else continue
    later = whole_microhertz(common.fallen(first, last, fall.direction) else continue)
    is_far = 2.0 * later > F64(found.threshold)
    if is_far and later * F64(to - from) > times_steeper * at_first * F64(rate) { return true }
  }

  false
}

// Whether the first station may only have drifted off its course.
pub fn may_have_drifted_first(found: Study, recording: Recording) -> Bool {
  (fall, first) = (found.fall else return false, found.arrivals.first()?.arrival else return false)
  (noticed, rate) = (found.disturbance.first_sample, recording.rate)
  (from, to) = (found.common.first, max(Int(first.sample) + rate, fall.onset) + 1)
  own = average(recording, [first.station], from, to)
  common = Trace.of(recording, from, to, sample => found.common.at(sample))
  Approach(own, noticed, fall.direction, rate, found.threshold).drifts_at(
    Approach(common, noticed, fall.direction, rate, found.threshold),
    first.sample,
    fall.onset,
  )
}

// A dip that's too long for a kick is measured as the fall, but it shows by turning back so soon.
pub fn has_dip_in_slope(found: Study, slope_samples: Int) -> Bool {
  fall = found.fall else return false
  window = found.common.points(fall.onset, fall.onset + slope_samples)
  turns_back(window, fall.direction, found.threshold)
}

// The window begins on top of a surge, whose edge is steeper than the rest by the threshold.
pub fn has_surge_before_slope(found: Study, slope_samples: Int, rate: Rate) -> Bool {
  fall = found.fall else return false
  before = before_start(found, fall, rate)
  lowest = before.max_by(it => fall.direction.sign() * it.hertz) else return false
  has_risen = turns_back([lowest, before[before.size - 1]], fall.direction, found.threshold)
  if not has_risen { return false }

  edge = longest_edge(rate)
  drops = found.common.points(fall.onset, fall.onset + slope_samples - edge)
    .filter_map(it => found.common.fallen(it.sample, it.sample + edge, fall.direction))
    .sorted_by(it => it)
  steepest = drops.last() else return false
  (steepest - drops[(drops.size - 1) / 2]) * microhertz_per_hertz >= F64(found.threshold)
}

// A dip that the slope's window ends in only turns back after it. One that begins after the window
// doesn't count, as it comes back no further than the fall's course. It has to come back in one
// edge, with every region there, or a swing or a region's gap would pass for one.
pub fn has_dip_past_slope(found: Study, slope_samples: Int, rate: Rate) -> Bool {
  fall = found.fall else return false
  (end, way) = (fall.onset + slope_samples, fall.direction)
  farthest =
    found.common.points(fall.onset, end).max_by(it => way.sign() * it.hertz) else return false
  after = found.common.points(end, end + longest_dip(rate))
    .filter(point => found.regions.all(it => it.trace.at(point.sample) is not none))
  for i, point in after {
    is_sudden = turns_back(after[max(i - longest_edge(rate), 0)..=i], way, found.threshold)
    if is_sudden and turns_back([farthest, point], way, found.threshold) { return true }
  }

  false
}

pub fn has_dip_at_extreme(found: Study, rate: Rate) -> Bool {
  fall = found.fall else return false
  after = found.common.points(fall.extreme.sample, fall.extreme.sample + longest_dip(rate))
  turns_back(after, fall.direction, found.threshold)
}

pub fn has_kick_in_slope(found: Study, slope_samples: Int) -> Bool {
  fall = found.fall else return false
  found.passed_over.any(sample => fall.onset <= sample <= fall.onset + slope_samples)
}
