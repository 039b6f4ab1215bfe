// Cuts evenly spaced values into a swing's full periods. It's done in whole numbers, so that no
// rounding can count a part of a period, or one value twice.

// A period is counted in millionths of the step from one value to the next.
pub const one_step = 1_000_000
pub type Period = Int where one_step <= it <= 1_000_000 * one_step

pub fn period_of(seconds: F64, step_seconds: F64) -> Period {
  // Swings are fitted from 0.1 to 2 Hz, at 5 to 20 values a second.
  claim if 0.4 <= seconds <= 11.0 and 0.04 <= step_seconds <= 0.21 {
    (F64(result) / 1e6 * step_seconds - seconds).abs() <= 1e-6
  }

  (seconds / step_seconds * F64(one_step)).round().to_int_clamped(one_step, 1_000_000 * one_step)
}

// From one value until just before another.
pub data Stretch { from: Size, to: Size }

pub fn full_periods(count: Size, period: Period) -> List<Stretch> {
  claim are_full_periods(result, count, period)

  List.filled_by(count * one_step / period, turn => {
    Stretch { from: nearest_value(turn * period), to: nearest_value((turn + 1) * period) }
  })
}

fn nearest_value(millionths: Int) -> Size { (millionths + one_step / 2) / one_step }

pub spec fn are_full_periods(stretches: [Stretch], count: Int, period: Int) -> Bool {
  // There are as many as fit, so a part of one at the end isn't counted.
  stretches.size * period <= count * 1_000_000 < (stretches.size + 1) * period
    and every turn, stretch in stretches {
      stretch.from < stretch.to <= count
        // Each is a period long to within a value, and no value is in two of them or is skipped.
        and ((stretch.to - stretch.from) * 1_000_000 - period).abs() < 1_000_000
        and stretch.from == (if turn == 0 { 0 } else { stretches[turn - 1].to })
    }
}

fn cut(count: Size, seconds: F64) -> List<(Int, Int)> {
  full_periods(count, period_of(seconds, 0.1)).map(it => (Int(it.from), Int(it.to)))
}

expect cut(0, 1.0) == [] and cut(9, 1.0) == []
expect cut(20, 1.0) == [(0, 10), (10, 20)]
expect cut(25, 0.64) == [(0, 6), (6, 13), (13, 19)]
