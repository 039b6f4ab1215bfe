// Every grid wanders. This tells a trip from a drift before it, which is part of the frequency's
// course.
import ../readings/recording { Rate, microhertz_per_hertz, whole_microhertz }
import ./arrivals { calm_ends_seconds_before }
import ./sighting { Direction, Threshold, jump_seconds }
import ./trace { Trace }

// For random noise, the middle size of a bend is 1.65 standard deviations, so this allows for five.
const noise_over_bend = 3.0

// Even readings that have no noise are rounded.
const least_noise_microhertz = 5.0

// The samples in 0.2 s, over which the pace is taken on each side of a bend.
fn longest_bend(rate: Rate) -> Size { rate / 5 }

// It only takes a small swing to carry a drifting station out of its band, so one of 1 mHz counts
// at the usual threshold.
const threshold_over_least_swing = 20.0

// A swing is seen in one change less another, which has about half as much noise again.
const least_swing_over_noise = 1.5

// The samples in 0.6 s. Round an arrival, that's enough to tell a drift's pace through the noise.
fn pace_samples(rate: Rate) -> Size { 3 * rate / 5 }

// These are paces, in thresholds a second. The first is a little over the quarter that a lasting
// drift can have. Before the fall's start, a small swing may have helped a drift along.
const drifting_pace = 0.3
const early_drifting_pace = 1.0

// The share of the threshold that shows a drift in the common frequency. It's usually 3 mHz, which
// is most of the way out of an arrival's band.
const least_drift_share = 0.15

// A station's frequency or the common one, round the start of a fall. Amounts are in microhertz.
pub type Approach { trace: Trace, direction: Direction, rate: Rate, threshold: F64, noise: F64 }

// The noise is measured up to the sample `noticed`.
pub fn Approach.new(
  take trace: Trace,
  noticed: Int,
  direction: Direction,
  rate: Rate,
  threshold: Threshold,
) -> Approach {
  bends = trace.points(trace.first, noticed)
    .filter_map(
      it => (try trace.at(it.sample - 1)) - 2.0 * it.hertz + (try trace.at(it.sample + 1))
    )
    .map(it => whole_microhertz(it.abs()))
    .sorted_by(it => it)
  noise = max(noise_over_bend * (bends.get(bends.size / 2) else 0.0), least_noise_microhertz)
  Approach { trace, direction, rate, threshold: F64(threshold), noise }
}

// In the 2 s before a sample, it moved by no more than half the threshold.
pub fn Approach.only_drifts_until(self, sample: Int) -> Bool {
  whole_microhertz(@trace.reach(sample - jump_seconds * @rate, sample)) <= @threshold / 2.0 + @noise
}

// It breaks from a drift by twice the threshold in a second. A break is seldom right on a sample,
// so it may be on either side of this one.
pub fn Approach.breaks_at(self, sample: Int) -> Bool {
  was_rising = max(-@microhertz_fallen(sample - @rate, sample), 0.0)
  [sample - 1, sample].any(it => @only_drifts_until(it))
    and [sample, sample + 1].any(
      it => @farthest(it, it + @rate) + was_rising >= 2.0 * @threshold - @noise
    )
}

// It left its course by `band_hertz` just after `start`. If it did so by drifting, this is where it
// then began to fall by half the threshold a second, so long as that took it as far again before
// the common frequency's `corner`. It's never later than that corner.
pub fn Approach.start_past_drift(self, start: Int, corner: Int, band_hertz: F64) -> Int {
  if start >= corner { return corner }
  per_sample = @threshold / 2.0 / microhertz_per_hertz / F64(@rate)
  steepens = @trace.points(start, corner)
    .min_by(it => @direction.sign() * it.hertz - per_sample * F64(it.sample))
  end = steepens?.sample else start
  if end == start or @microhertz_fallen(end, corner) > whole_microhertz(band_hertz) {
    end
  } else {
    corner
  }
}

// It falls by no more than half the threshold a second. The last of several steps doesn't count, as
// the trip may have begun in it.
pub fn Approach.is_slow(self, from: Int, to: Int) -> Bool {
  steps = max(to - from - 1, 1)
  @farthest(from, from + steps) <= (@threshold * F64(steps) / F64(@rate) + @noise) / 2.0
}

// It goes against the fall, once the drift that the `common` frequency had before is taken off.
pub fn Approach.swings_back(self, common: Approach, from: Int, to: Int) -> Bool {
  least = @threshold / threshold_over_least_swing + least_swing_over_noise * @noise
  @trace.points(from, to).any(it => {
    drifted = common.microhertz_fallen(from - (it.sample - from), from)
    drifted - @microhertz_fallen(from, it.sample) > least
  })
}

// Its pace changes at the corner by over half as much as the `common` one does, and by over the
// threshold a second. That's judged from no earlier than `from`.
pub fn Approach.bends_with(self, common: Approach, from: Int, corner: Int) -> Bool {
  steps = min(corner - from, longest_bend(@rate))
  @bend(corner, steps) > max(common.bend(corner, steps) / 2.0, @threshold * F64(steps) / F64(@rate))
}

// The first sample at which it has fallen by the threshold in 2 s.
pub fn Approach.first_jump(self, from: Int, through: Int) -> Int? {
  @trace.points(from, through)
    .first_where(
      it => @microhertz_fallen(it.sample - jump_seconds * @rate, it.sample) >= @threshold
    )?.sample
}

// Whether a drift may have set this station's arrival. It's then going hardly faster than one.
// Before the fall's `start`, a wide swing can hide that, and leave the drift to be seen only in the
// `common` frequency.
pub fn Approach.drifts_at(self, common: Approach, arrival: Int, start: Int) -> Bool {
  just_after = arrival + pace_samples(@rate) / 2
  if arrival > start { return @is_slower_than(drifting_pace, just_after) }
  @is_slower_than(early_drifting_pace, min(just_after, start))
    or (common.only_drifts_until(start) and common.has_drifted_before(arrival))
}

// Its pace is taken up to the sample `to`, and needs a value at both ends.
fn Approach.is_slower_than(self, thresholds_a_second: F64, to: Int) -> Bool {
  steps = pace_samples(@rate)
  hertz = @trace.fallen(to - steps, to, @direction) else return false
  whole_microhertz(hertz)
    < @threshold * thresholds_a_second * F64(steps) / F64(@rate) + @noise / 2.0
}

fn Approach.has_drifted_before(self, arrival: Int) -> Bool {
  hertz = @trace.reach(arrival - calm_ends_seconds_before * @rate, arrival - 1)
  whole_microhertz(hertz) > least_drift_share * @threshold + @noise
}

fn Approach.bend(self, sample: Int, steps: Int) -> F64 {
  @microhertz_fallen(sample, sample + steps) - @microhertz_fallen(sample - steps, sample)
}

fn Approach.farthest(self, from: Int, to: Int) -> F64 {
  @trace.points(from, to).map(it => @microhertz_fallen(from, it.sample)).max() else 0.0
}

// A blank at either end is no sign of a fall.
fn Approach.microhertz_fallen(self, from: Int, to: Int) -> F64 {
  whole_microhertz(@trace.fallen(from, to, @direction) else 0.0)
}
