// The first slope, the lowest point and the recovery of the common frequency. A rise is measured
// in the same way, upside down.
import ../readings/recording { Rate, whole_microhertz }
import ./sighting { Direction, Threshold }
import ./trace { Line, Point, Trace, fit_line, mean_hertz, scatter }

// A recovery has to last this long, so that the crest of a swing isn't taken for one.
const hold_seconds = 3

// The search for the lowest point goes on for as long as a new low has come within this time.
const patience_seconds = 60

// A climb that's under this many times the readings' scatter may only be noise.
const climb_over_noise = 4.0

// The samples in 0.5 s. A dip that's over by then is a brief one.
pub fn longest_dip(rate: Rate) -> Size { rate / 2 }

pub data Fall {
  // The last sample before anything moved.
  onset: Int,
  direction: Direction,
  before_hertz: F64,
  extreme: Point,
  // The last sample that was searched for the extreme.
  searched_through: Int,
  // The readings that were searched end while it's still falling, so the true extreme comes later.
  is_cut_short: Bool,
  half_back: Point?,
  nine_tenths_back: Point?,
}

pub fn Fall.change_hertz(self) -> F64 { @extreme.hertz - @before_hertz }

// The last sample that its lowest point or its recovery rests on.
pub fn Fall.measured_through(self, common: Trace, rate: Rate) -> Int {
  recovered = if @nine_tenths_back is some(it) {
    it.sample + hold_seconds * rate
  } else {
    common.end() - 1
  }

  max(@searched_through, recovered)
}

// The extreme is looked for at least as far as the sample `through`.
pub fn measure_fall(
  common: Trace,
  onset: Int,
  through: Int,
  direction: Direction,
  rate: Rate,
) -> Fall? {
  claim (result is none)
    == (common.is_blank(onset - rate, onset) or common.is_blank(onset + 1, through))
  claim if result is some(fall) {
    fall.onset == onset
      and fall.direction == direction
      and has_its_extreme(fall, common)
      and fall.searched_through
        == min(max(through, fall.extreme.sample + 60 * rate), common.end() - 1)
  }

  // The search went no further than it had to, so later drift isn't taken for the lowest point.
  claim if result is some(fall) {
    is_first_to_last(common, onset, through, fall.extreme.sample, direction, rate)
  }

  before_hertz = try mean_hertz(common.points(onset - rate, onset))
  (extreme, searched_through) = try find_extreme(common, onset, through, direction, rate)
  change = extreme.hertz - before_hertz
  Fall {
    onset,
    direction,
    before_hertz,
    extreme,
    searched_through,
    is_cut_short: is_still_falling(
      common.points(onset + 1, searched_through),
      extreme,
      direction,
      rate,
    ),
    half_back: return_to(common, before_hertz + change / 2.0, extreme.sample, direction, rate),
    nine_tenths_back: return_to(
      common,
      before_hertz + change / 10.0,
      extreme.sample,
      direction,
      rate,
    ),
  }
}

// The extreme is a reading in the stretch that was searched, and no other there is beyond it.
pub spec fn has_its_extreme(fall: Fall, common: Trace) -> Bool {
  fall.onset < fall.extreme.sample <= fall.searched_through < common.end()
    and is_unbeaten(common, fall.extreme, fall.onset, fall.searched_through, fall.direction)
}

spec fn is_unbeaten(
  common: Trace,
  point: Point,
  onset: Int,
  through: Int,
  direction: Direction,
) -> Bool {
  common.at(point.sample) == point.hertz
    and every sample in max(onset + 1, common.first)..min(through + 1, common.end()) {
      if common.at(sample) is some(hertz) {
        if direction == :fall { hertz >= point.hertz } else { hertz <= point.hertz }
      }
    }
}

// Every reading before `extreme` was beaten by the sample `through`, or within a minute.
spec fn is_first_to_last(
  common: Trace,
  onset: Int,
  through: Int,
  extreme: Int,
  direction: Direction,
  rate: Int,
) -> Bool {
  every sample in max(onset + 1, common.first)..min(extreme, common.end()) {
    if common.at(sample) is some(hertz) {
      not is_unbeaten(
        common,
        Point { sample, hertz },
        onset,
        max(through, sample + 60 * rate),
        direction,
      )
    }
  }
}

// Gives the last sample that was searched too.
pub fn find_extreme(
  common: Trace,
  onset: Int,
  through: Int,
  direction: Direction,
  rate: Rate,
) -> (Point, Int)? {
  claim (result is none) == common.is_blank(onset + 1, through)
  claim if result is some((point, last)) {
    onset < point.sample <= last
      and last == min(max(through, point.sample + 60 * rate), common.end() - 1)
      and is_unbeaten(common, point, onset, last, direction)
      and is_first_to_last(common, onset, through, point.sample, direction, rate)
  }

  var extreme: Point? = none, last = through
  for sample in max(onset + 1, common.first)..common.end() {
    invariant if extreme is some(it) {
      onset < it.sample < sample
        and last == max(through, it.sample + 60 * rate)
        and is_unbeaten(common, it, onset, sample - 1, direction)
        and is_first_to_last(common, onset, through, it.sample, direction, rate)
    } else {
      last == through and common.is_blank(onset + 1, sample - 1)
    }

    if sample > last { break }
    hertz = common.at(sample) else continue
    if extreme is some(so_far) and not is_beyond(hertz, so_far.hertz, direction) { continue }
    extreme = Point { sample, hertz }
    last = max(through, sample + patience_seconds * rate)
  }

  (try extreme, min(last, common.end() - 1))
}

// Another frequency's extreme, in the stretch that was searched for a fall's.
pub fn extreme_within(trace: Trace, fall: Fall) -> Point? {
  claim (result is none) == trace.is_blank(fall.onset + 1, fall.searched_through)
  claim if result is some(point) {
    fall.onset < point.sample <= fall.searched_through
      and is_unbeaten(trace, point, fall.onset, fall.searched_through, fall.direction)
  }

  var extreme: Point? = none
  for sample in max(fall.onset + 1, trace.first)..min(fall.searched_through + 1, trace.end()) {
    hertz = trace.at(sample) else continue
    if extreme is some(so_far) and not is_beyond(hertz, so_far.hertz, fall.direction) { continue }
    extreme = Point { sample, hertz }
  }

  extreme
}

pub fn is_beyond(hertz: F64, other: F64, direction: Direction) -> Bool {
  if direction == :fall { hertz < other } else { hertz > other }
}

// It takes half a second of readings to see a turn. In a slow fall, noise can put the lowest
// reading earlier than that, though the last second is the lowest and there's been no clear climb.
fn is_still_falling(searched: [Point], extreme: Point, direction: Direction, rate: Int) -> Bool {
  turn = searched.partition_point(point => point.sample <= extreme.sample)
  (before, after) = (searched[..turn].last_items(2 * rate), searched[turn..])
  if after.size * 2 < rate { return true }
  if after[after.size - 1].sample >= extreme.sample + patience_seconds * rate { return false }

  noise = scatter(before, fit_line(before) else return false)
  climb = after.sum(point => (point.hertz - extreme.hertz).abs()) / F64(after.size)
  depths = searched.reversed()
    .chunks(rate)
    .list()
    .filter_map(second => direction.sign() * (try mean_hertz(second)))
  climb < climb_over_noise * noise and depths[1..].all(earlier => earlier < depths[0])
}

// Where the frequency first gets back to `level` and stays there.
fn return_to(common: Trace, level: F64, from: Int, direction: Direction, rate: Int) -> Point? {
  var reached: Point? = none
  for point in common.points(from, common.end()) {
    if direction.sign() * (point.hertz - level) > 0.0 {
      reached = none
      continue
    }

    first = reached else point
    if point.sample - first.sample >= hold_seconds * rate { return first }
    reached = first
  }

  none
}

// The line through the `samples` after the onset. It's none if over a quarter of them are missing.
pub fn first_slope(trace: Trace, onset: Int, samples: Int) -> Line? {
  points = trace.points(onset, onset + samples)
  if points.size * 4 < (samples + 1) * 3 { none } else { fit_line(points) }
}

// Whether the frequency comes back by the threshold from the farthest that it has gone so far.
pub fn turns_back(points: [Point], direction: Direction, threshold: Threshold) -> Bool {
  var farthest = points.first()?.hertz else return false
  for point in points {
    if is_beyond(point.hertz, farthest, direction) { farthest = point.hertz }
    if whole_microhertz((point.hertz - farthest).abs()) >= F64(threshold) { return true }
  }

  false
}

// What the analyst's ruler reads between two samples.
pub data Measurement { first: Point, last: Point, line: Line, lowest: Point, highest: Point }

pub fn measure_between(trace: Trace, from: Int, through: Int) -> Measurement? {
  points = trace.points(from, through)
  Measurement {
    first: try points.first(),
    last: try points.last(),
    line: try fit_line(points),
    lowest: try points.min_by(point => point.hertz),
    highest: try points.max_by(point => point.hertz),
  }
}
