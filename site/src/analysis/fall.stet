// The first slope, the lowest point and the recovery of the common frequency. A rise is measured
// in the same way, upside down.
import ./sighting { Direction }
import ./trace { Line, Point, Trace, fit_line, mean_hertz }

// A recovery has to last this long, so that the crest of a swing isn't taken for one.
const hold_seconds = 3

pub data Fall {
  // The last sample before anything moved.
  onset: Int,
  before_hertz: F64,
  extreme: Point,
  // The readings that were searched end at the extreme, so the true one may come later.
  is_cut_short: Bool,
  half_back: Point?,
  nine_tenths_back: Point?,
}

pub fn Fall.change_hertz(self) -> F64 { @extreme.hertz - @before_hertz }

// The extreme is looked for as far as the sample `through`. It's none if there are no readings in
// the second up to the onset, or none after it.
pub fn measure_fall(
  common: Trace,
  onset: Int,
  through: Int,
  direction: Direction,
  rate: Int,
) -> Fall? {
  before_hertz = try mean_hertz(common.points(onset - rate, onset))
  after = common.points(onset + 1, through)
  extreme = try after.min_by(point => -direction.sign() * point.hertz)
  change = extreme.hertz - before_hertz
  Fall {
    onset,
    before_hertz,
    extreme,
    is_cut_short: common.points(extreme.sample + 1, extreme.sample + rate).size * 2 < rate
      or extreme.sample > through - rate,
    half_back: return_to(common, before_hertz + change / 2.0, extreme.sample, direction, rate),
    nine_tenths_back: return_to(
      common,
      before_hertz + change / 10.0,
      extreme.sample,
      direction,
      rate,
    ),
  }
}

// Where the frequency first gets back to `level` and stays there.
fn return_to(common: Trace, level: F64, from: Int, direction: Direction, rate: Int) -> Point? {
  var reached: Point? = none
  for point in common.points(from, common.end()) {
    if direction.sign() * (point.hertz - level) > 0.0 {
      reached = none
      continue
    }

    first = reached else point
    if point.sample - first.sample >= hold_seconds * rate { return first }
    reached = first
  }

  none
}

// The line through the `samples` after the onset. It's none if over a quarter of them are missing.
pub fn first_slope(trace: Trace, onset: Int, samples: Int) -> Line? {
  points = trace.points(onset, onset + samples)
  if points.size * 4 < (samples + 1) * 3 { none } else { fit_line(points) }
}

// What the analyst's ruler reads between two samples.
pub data Measurement { first: Point, last: Point, line: Line, lowest: Point, highest: Point }

pub fn measure_between(trace: Trace, from: Int, through: Int) -> Measurement? {
  points = trace.points(from, through)
  Measurement {
    first: try points.first(),
    last: try points.last(),
    line: try fit_line(points),
    lowest: try points.min_by(point => point.hertz),
    highest: try points.max_by(point => point.hertz),
  }
}
