// Every grid wanders. This tells a trip from a drift before it, which is part of the frequency's
// course.
import ../readings/recording { Rate, microhertz_per_hertz, whole_microhertz }
import ./arrivals { calm_ends_seconds_before }
import ./sighting { Direction, Threshold, jump_seconds }
import ./trace { Trace }

// For random noise, the middle size of a bend is 1.65 standard deviations, so this allows for five.
const noise_over_bend = 3.0

// Even readings that have no noise are rounded.
const least_noise_microhertz = 5.0

// The samples in 0.2 s, over which the pace is taken on each side of a bend.
fn longest_bend(rate: Rate) -> Size { rate / 5 }

// A station's frequency or the common one, round the start of a fall. Amounts are in microhertz.
pub type Approach { trace: Trace, direction: Direction, rate: Rate, threshold: F64, noise: F64 }

// The noise is measured up to the sample `noticed`.
pub fn Approach.new(
  take trace: Trace,
  noticed: Int,
  direction: Direction,
  rate: Rate,
  threshold: Threshold,
) -> Approach {
  bends = trace.points(trace.first, noticed)
    .filter_map(
      it => (try trace.at(it.sample - 1)) - 2.0 * it.hertz + (try trace.at(it.sample + 1))
    )
    .map(it => whole_microhertz(it.abs()))
    .sorted_by(it => it)
  noise = max(noise_over_bend * (bends.get(bends.size / 2) else 0.0), least_noise_microhertz)
  Approach { trace, direction, rate, threshold: F64(threshold), noise }
}

// In the 2 s before a sample, it moved by no more than half the threshold.
pub fn Approach.only_drifts_until(self, sample: Int) -> Bool {
  whole_microhertz(@trace.reach(sample - jump_seconds * @rate, sample)) <= @threshold / 2.0 + @noise
}

// It breaks from a drift by twice the threshold in a second. A break is seldom right on a sample,
// so it may be on either side of this one.
pub fn Approach.breaks_at(self, sample: Int) -> Bool {
  was_rising = max(-@microhertz_fallen(sample - @rate, sample), 0.0)
  [sample - 1, sample].any(it => @only_drifts_until(it))
    and [sample, sample + 1].any(
      it => @farthest(it, it + @rate) + was_rising >= 2.0 * @threshold - @noise
    )
}

// It left its course by `band_hertz` just after `start`. If it did so by drifting, this is where it
// then began to fall by half the threshold a second, so long as that took it as far again before
// the common frequency's `corner`. It's never later than that corner.
pub fn Approach.start_past_drift(self, start: Int, corner: Int, band_hertz: F64) -> Int {
  if start >= corner { return corner }
  per_sample = @threshold / 2.0 / microhertz_per_hertz / F64(@rate)
  steepens = @trace.points(start, corner)
    .min_by(it => @direction.sign() * it.hertz - per_sample * F64(it.sample))
  end = steepens?.sample else start
  if end == start or @microhertz_fallen(end, corner) > whole_microhertz(band_hertz) {
    end
  } else {
    corner
  }
}

// It falls by no more than half the threshold a second. The last of several steps doesn't count, as
// the trip may have begun in it.
pub fn Approach.is_slow(self, from: Int, to: Int) -> Bool {
  steps = max(to - from - 1, 1)
  @farthest(from, from + steps) <= (@threshold * F64(steps) / F64(@rate) + @noise) / 2.0
}

// It goes against the fall, once the drift that the `common` frequency had before is taken off.
pub fn Approach.swings_back(self, common: Approach, from: Int, to: Int) -> Bool {
  least = @threshold / 20.0 + 1.5 * @noise
  @trace.points(from, to).any(it => {
    drifted = common.microhertz_fallen(from - (it.sample - from), from)
    drifted - @microhertz_fallen(from, it.sample) > least
  })
}

// Its pace changes at the corner by over half as much as the `common` one does, and by over the
// threshold a second. That's judged from no earlier than `from`.
pub fn Approach.bends_with(self, common: Approach, from: Int, corner: Int) -> Bool {
  steps = min(corner - from, longest_bend(@rate))
  @bend(corner, steps) > max(common.bend(corner, steps) / 2.0, @threshold * F64(steps) / F64(@rate))
}

// The first sample at which it has fallen by the threshold in 2 s.
pub fn Approach.first_jump(self, from: Int, through: Int) -> Int? {
  @trace.points(from, through)
    .first_where(
      it => @microhertz_fallen(it.sample - jump_seconds * @rate, it.sample) >= @threshold
    )?.sample
}

// Whether a drift may have set this station's arrival. It's then going hardly faster than one, over
// the 0.6 s round the arrival. Before the fall's `start`, a small swing may have helped it along,
// and a wide one only leaves the drift to be seen in the `common` frequency.
pub fn Approach.drifts_at(self, common: Approach, arrival: Int, start: Int) -> Bool {
  (is_early, steps) = (arrival <= start, 3 * @rate / 5)
  to = if is_early { min(arrival + steps / 2, start) } else { arrival + steps / 2 }
  per_second = @threshold * if is_early { 1.0 } else { 0.3 }
  is_slow = [to - steps, to].all(it => @trace.at(it) is not none)
    and @microhertz_fallen(to - steps, to) < per_second * F64(steps) / F64(@rate) + @noise / 2.0
  has_drifted = common.only_drifts_until(start)
    and whole_microhertz(
      common.trace.reach(arrival - calm_ends_seconds_before * @rate, arrival - 1)
    ) > 0.15 * @threshold + common.noise
  is_slow or (is_early and has_drifted)
}

fn Approach.bend(self, sample: Int, steps: Int) -> F64 {
  @microhertz_fallen(sample, sample + steps) - @microhertz_fallen(sample - steps, sample)
}

fn Approach.farthest(self, from: Int, to: Int) -> F64 {
  @trace.points(from, to).map(it => @microhertz_fallen(from, it.sample)).max() else 0.0
}

// A blank at either end is no sign of a fall.
fn Approach.microhertz_fallen(self, from: Int, to: Int) -> F64 {
  whole_microhertz(@trace.fallen(from, to, @direction) else 0.0)
}
