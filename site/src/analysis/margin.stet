// How far a fitted damping ratio may be from the true one. Every grid rings a little by itself, and
// ringing that adds to a swing's tail, or takes from it, passes for a slower or a faster decay.
import math { tau }
import ./least_squares { solve }
import ./ringdown { Signals, Wave }
import ./trace { Point, fit_line }

// The margin is widened by this much, since the ringing's height is only roughly known, and a large
// error grows faster than its first order.
const allowance = 1.25

// Ringing that goes on among the swings leaves at least about a tenth of itself over from the fit.
const most_over_left_over = 10.0

// The typical height of what rings with this period, which is counted in samples. Each period is
// fitted by itself, since ringing wanders in phase. Most of a meter's hiss drops out.
pub fn ringing_height(points: [Point], period: F64) -> F64 {
  line = fit_line(points) else return 0.0
  var energy = 0.0
  for turn in points.chunks(period.ceil().to_int_clamped()) {
    angles = turn.map(point => tau * F64(point.sample) / period)
    curves = [angles.map(angle => angle.cos()), angles.map(angle => angle.sin())]
    energy += solve(curves, [turn.map(point => point.hertz - line.at(point.sample))]).explained
  }

  (2.0 * energy / F64(points.size)).sqrt()
}

// The ringing among the swings is taken to be what it was before them. But it's at least what the
// model leaves over, as after a burst or with no readings before. If there was far more before,
// that was the swing itself as it built up.
pub fn ringing_among(before: F64, left_over: F64) -> F64 {
  before.clamp(left_over, most_over_left_over * left_over)
}

// The most that ringing could move a wave's damping ratio, to first order, which is when it takes
// from the early swings and adds to the late ones. `share` is its height over the wave's first.
pub fn damping_margin(wave: Wave, share: F64, signals: Signals) -> F64 {
  times = List.filled_by(signals.count, i => F64(i) * signals.step_seconds)
  heights = times.map(time => (-wave.decay_per_second * time).exp())
  middle = math.sum_of_pairs(times, heights, (time, height) => time * height * height)
    / math.dot(heights, heights)
  levers = List.filled_by(times.size, i => ((times[i] - middle) * heights[i]).abs())
  allowance * share * levers.sum() / math.dot(levers, levers) / (tau * wave.hertz)
}
