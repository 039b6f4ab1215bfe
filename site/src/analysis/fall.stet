// The first slope, the lowest point and the recovery of the common frequency. A rise is measured
// in the same way, upside down.
import ./sighting { Direction }
import ./trace { Line, Point, Trace, fit_line, mean_hertz, scatter }

// A recovery has to last this long, so that the crest of a swing isn't taken for one.
pub const hold_seconds = 3

// The search for the lowest point goes on for as long as a new low has come within this time.
const patience_seconds = 60

// A climb that's under this many times the readings' scatter may only be noise.
const climb_over_noise = 4.0

pub data Fall {
  // The last sample before anything moved.
  onset: Int,
  direction: Direction,
  before_hertz: F64,
  extreme: Point,
  // The last sample that was searched for the extreme.
  searched_through: Int,
  // The readings that were searched end while it's still falling, so the true extreme comes later.
  is_cut_short: Bool,
  half_back: Point?,
  nine_tenths_back: Point?,
}

pub fn Fall.change_hertz(self) -> F64 { @extreme.hertz - @before_hertz }

// The extreme is looked for at least as far as the sample `through`. It's none if there are no
// readings in the second up to the onset, or none after it.
pub fn measure_fall(
  common: Trace,
  onset: Int,
  through: Int,
  direction: Direction,
  rate: Int,
) -> Fall? {
  before_hertz = try mean_hertz(common.points(onset - rate, onset))
  (extreme, searched_through) = try find_extreme(common, onset, through, direction, rate)
  change = extreme.hertz - before_hertz
  Fall {
    onset,
    direction,
    before_hertz,
    extreme,
    searched_through,
    is_cut_short: is_still_falling(
      common.points(onset + 1, searched_through),
      extreme,
      direction,
      rate,
    ),
    half_back: return_to(common, before_hertz + change / 2.0, extreme.sample, direction, rate),
    nine_tenths_back: return_to(
      common,
      before_hertz + change / 10.0,
      extreme.sample,
      direction,
      rate,
    ),
  }
}

// Gives the last sample that was searched too.
fn find_extreme(
  common: Trace,
  onset: Int,
  through: Int,
  direction: Direction,
  rate: Int,
) -> (Point, Int)? {
  var extreme: Point? = none, last = through
  for point in common.points(onset + 1, common.end()) {
    if point.sample > last { break }
    if extreme is some(so_far) and direction.sign() * (point.hertz - so_far.hertz) <= 0.0 {
      continue
    }

    extreme = point
    last = max(through, point.sample + patience_seconds * rate)
  }

  (try extreme, min(last, common.end() - 1))
}

// It takes half a second of readings to see a turn. In a slow fall, noise can put the lowest
// reading earlier than that, though the last second is the lowest and there's been no clear climb.
fn is_still_falling(searched: [Point], extreme: Point, direction: Direction, rate: Int) -> Bool {
  turn = searched.partition_point(point => point.sample <= extreme.sample)
  (before, after) = (searched[..turn].last_items(2 * rate), searched[turn..])
  if after.size * 2 < rate { return true }
  if after[after.size - 1].sample >= extreme.sample + patience_seconds * rate { return false }

  noise = scatter(before, fit_line(before) else return false)
  climb = after.sum(point => (point.hertz - extreme.hertz).abs()) / F64(after.size)
  depths = searched.reversed()
    .chunks(rate)
    .list()
    .filter_map(second => direction.sign() * (try mean_hertz(second)))
  climb < climb_over_noise * noise and depths[1..].all(earlier => earlier < depths[0])
}

// Where the frequency first gets back to `level` and stays there.
fn return_to(common: Trace, level: F64, from: Int, direction: Direction, rate: Int) -> Point? {
  var reached: Point? = none
  for point in common.points(from, common.end()) {
    if direction.sign() * (point.hertz - level) > 0.0 {
      reached = none
      continue
    }

    first = reached else point
    if point.sample - first.sample >= hold_seconds * rate { return first }
    reached = first
  }

  none
}

// The line through the `samples` after the onset. It's none if over a quarter of them are missing.
pub fn first_slope(trace: Trace, onset: Int, samples: Int) -> Line? {
  points = trace.points(onset, onset + samples)
  if points.size * 4 < (samples + 1) * 3 { none } else { fit_line(points) }
}

// What the analyst's ruler reads between two samples.
pub data Measurement { first: Point, last: Point, line: Line, lowest: Point, highest: Point }

pub fn measure_between(trace: Trace, from: Int, through: Int) -> Measurement? {
  points = trace.points(from, through)
  Measurement {
    first: try points.first(),
    last: try points.last(),
    line: try fit_line(points),
    lowest: try points.min_by(point => point.hertz),
    highest: try points.max_by(point => point.hertz),
  }
}
