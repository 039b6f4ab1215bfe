// When a swing's decay may be quoted, and when it's too slow.

// A full swing fits well if the model accounts for at least this much of it.
pub const good_fit_percent = 85
pub const fewest_good_swings = 4

// A damping ratio under 5% is the usual mark of a swing that dies out too slowly.
pub const slow_damping_permille = 50

// One full period of a swing. One that's lost in the noise says nothing for or against the model.
pub type FullSwing = lost_in_noise | clear(fit_percent: Int)
pub type Grade = good | poor | faint

pub fn FullSwing.grade(self) -> Grade {
  match self {
    :clear(fit_percent) => if fit_percent >= good_fit_percent { :good } else { :poor }
    :lost_in_noise => :faint
  }
}

// The damping ratio is rounded down, so that a figure shown as 5.0% is never one that's too slow.
// The true one is likely to be in the range, whose ends are rounded outward.
pub data Decay { damping_permille: Int, low_permille: Int, high_permille: Int, per_second: F64 }
  where low_permille <= damping_permille <= high_permille

// The true damping ratio may be `margin` to either side of the fitted one.
pub fn Decay.around(ratio: F64, margin: F64, per_second: F64) -> Decay {
  Decay {
    damping_permille: (ratio * 1000.0).floor().to_int_clamped(),
    low_permille: ((ratio - margin) * 1000.0).floor().to_int_clamped(),
    high_permille: ((ratio + margin) * 1000.0).ceil().to_int_clamped(),
    per_second,
  }
}

pub type Pace = growing | too_slow | too_close | fast_enough

pub fn Decay.pace(self) -> Pace {
  claim (result == :fast_enough) == (@low_permille >= 50)
  claim (result == :too_slow) == (@high_permille < 50 and @damping_permille >= 0)
  claim (result == :growing) == (@high_permille < 50 and @damping_permille < 0)

  // The harm to rule out: a verdict that some figure in the range would overturn.
  claim every permille in @low_permille..=@high_permille {
    result == :too_close or (result == :fast_enough) == (permille >= 50)
  }

  if @low_permille >= slow_damping_permille { return :fast_enough }
  if @high_permille >= slow_damping_permille { return :too_close }
  if @damping_permille < 0 { :growing } else { :too_slow }
}

pub type FitFlaw = too_few_swings | poor_fit
pub type Finding = quoted(Decay) | withheld(FitFlaw)

// A decay that's withheld isn't kept, so there's nothing that a view could show by mistake.
pub type Verdict { pub readonly swings: List<FullSwing>, pub readonly finding: Finding }
  claim (@finding is :quoted(_)) == is_enough(@swings)

pub fn Verdict.new(take swings: List<FullSwing>, fitted: Decay) -> Verdict {
  claim result.swings == swings
  claim if result.finding is :quoted(decay) { identical(decay, fitted) }

  // The harm to rule out: a figure that rests on a few swings, or that most of them contradict.
  claim if result.finding is :quoted(_) {
    swings.count(fits_well) >= 4 and swings.count(fits_well) > swings.count(fits_badly)
  }

  good = swings.count(swing => swing.grade() == :good)
  poor = swings.count(swing => swing.grade() == :poor)
  finding: Finding = if good < 3 * poor {
    :withheld(:poor_fit)
  } else if good < fewest_good_swings {
    :withheld(:too_few_swings)
  } else {
    :quoted(fitted)
  }

  Verdict { swings, finding }
}

pub fn Verdict.count(self, grade: Grade) -> Int { @swings.count(swing => swing.grade() == grade) }

pub fn Verdict.decay(self) -> Decay? {
  claim (result is not none) == is_enough(@swings)

  if @finding is :quoted(decay) { decay } else { none }
}

spec fn fits_well(swing: FullSwing) -> Bool { swing is :clear(percent) and percent >= 85 }

spec fn fits_badly(swing: FullSwing) -> Bool { swing is :clear(percent) and percent < 85 }

// At least four full swings fit well, and they're at least three quarters of those that are clear.
spec fn is_enough(swings: [FullSwing]) -> Bool {
  good = swings.count(fits_well)
  good >= 4 and 4 * good >= 3 * (good + swings.count(fits_badly))
}

fn finding_for(good: Size, poor: Size, faint: Size) -> Finding {
  swings = List.filled(good, FullSwing.clear(85))
    + List.filled(poor, FullSwing.clear(84))
    + List.filled(faint, FullSwing.lost_in_noise)
  Verdict(swings, Decay.around(0.08, 0.0, 0.2)).finding
}

expect finding_for(0, 0, 0) == :withheld(:too_few_swings)
expect finding_for(3, 0, 9) == :withheld(:too_few_swings)
expect finding_for(4, 0, 9) is :quoted(_)
expect finding_for(6, 2, 0) is :quoted(_)
expect finding_for(8, 3, 0) == :withheld(:poor_fit)

fn judged(ratio: F64, margin: F64) -> (Int, Int, Int, Pace) {
  decay = Decay.around(ratio, margin, 0.1)
  (decay.low_permille, decay.damping_permille, decay.high_permille, decay.pace())
}

test judged {
  -0.0005, 0.0   => (-1, -1, 0, :growing)
  -0.0005, 0.05  => (-51, -1, 50, :too_close)
  0.0485, 0.0004 => (48, 48, 49, :too_slow)
  0.0485, 0.0006 => (47, 48, 50, :too_close)
  0.0505, 0.0006 => (49, 50, 52, :too_close)
  0.0505, 0.0004 => (50, 50, 51, :fast_enough)
}
