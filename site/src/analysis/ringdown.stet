// Fits damped sine waves to all the stations' swings at once. Every station shares each wave's
// period and decay, and has its own height and phase. The strongest wave is found first, and all
// of them are tuned together after each new one is added.
import math { tau }
import ./least_squares { leftover, solve }

pub const slowest_hertz = 0.1
pub const fastest_hertz = 2.0

const most_waves = 4

// A wave is kept if it accounts for this much of what's left, and this much of the whole.
const least_share_of_rest = 0.1
const least_share_of_whole = 0.002

// The bounds on a decay, as a rate a second. One below zero is a swing that grows.
const fastest_growth = -0.2
const fastest_decay = 3.0
const trial_decays = [0.02, 0.2, 0.8]

// A station may sit a little off the others, or drift from them, so the first two curves of every
// fit are a level and a ramp.
const trend_curves = 2

// Evenly spaced values for each station.
pub data Signals { rows: List<List<F64>>, count: Size, step_seconds: F64 }

pub data Wave { hertz: F64, decay_per_second: F64 }

pub fn Wave.damping_ratio(self) -> F64 { @decay_per_second / @decay_per_second.hypot(tau * @hertz) }

// How much of a wave's cosine and sine one station has.
pub data Phasor { cosine: F64, sine: F64 }

pub fn Phasor.height(self) -> F64 { @cosine.hypot(@sine) }

pub fn Wave.at(self, phasor: Phasor, seconds: F64) -> F64 {
  angle = tau * @hertz * seconds
  (-@decay_per_second * seconds).exp() * (phasor.cosine * angle.cos() + phasor.sine * angle.sin())
}

pub data FittedWave { wave: Wave, phasors: List<Phasor> }

// `leftovers` is what no wave accounts for, at each station.
pub data Ringdown { waves: List<FittedWave>, leftovers: List<List<F64>> }

pub fn fit_ringdown(signals: Signals) -> Ringdown {
  var waves = List<Wave>()
  var fit = fit_with(signals, waves)
  whole = fit.unexplained()
  while waves.size < most_waves {
    rest = Signals { ..signals, rows: copy fit.leftovers }
    tuned = tune(signals, waves + [strongest_wave(rest)])
    better = fit_with(signals, tuned)
    gain = fit.unexplained() - better.unexplained()
    if gain <= max(least_share_of_rest * fit.unexplained(), least_share_of_whole * whole) { break }
    if not are_distinct(better.waves, signals) { break }
    (waves, fit) = (tuned, better)
  }

  fit
}

fn Ringdown.unexplained(self) -> F64 { @leftovers.sum(row => math.dot(row, row)) }

pub fn Signals.seconds(self) -> F64 { F64(@count) * @step_seconds }

// A cluster of waves with nearby periods can mimic almost anything by canceling one another, such
// as a swing that's kicked a second time, and then none of their decays is real. So two waves have
// to drift a full turn apart over the signals. If they move the same stations in the same way,
// their periods also have to be far apart.
fn are_distinct(fits: [FittedWave], signals: Signals) -> Bool {
  for i, a in fits {
    for b in fits[..i] {
      (slower, faster) = (min(a.wave.hertz, b.wave.hertz), max(a.wave.hertz, b.wave.hertz))
      if (faster - slower) * signals.seconds() < 1.0 { return false }
      if faster < 1.6 * slower and likeness(a.phasors, b.phasors) > 0.9 { return false }
    }
  }

  true
}

// This is 1 for two patterns that differ only in size and timing, and 0 for unrelated ones. It's
// known as the modal assurance criterion.
fn likeness(a: [Phasor], b: [Phasor]) -> F64 {
  in_step = math.sum_of_pairs(a, b, (x, y) => x.cosine * y.cosine + x.sine * y.sine)
  across = math.sum_of_pairs(a, b, (x, y) => x.cosine * y.sine - x.sine * y.cosine)
  in_step.hypot(across).powi(2)
    / (a.sum(it => it.height().powi(2)) * b.sum(it => it.height().powi(2)))
}

fn fit_with(signals: Signals, waves: [Wave]) -> Ringdown {
  curves = curves_for(signals, waves)
  weights = solve(curves, signals.rows).weights
  Ringdown {
    waves: List.filled_by(waves.size, which => {
      at = trend_curves + 2 * which
      FittedWave {
        wave: waves[which],
        phasors: weights.map(row => Phasor { cosine: row[at], sine: row[at + 1] }),
      }
    }),
    leftovers: List.filled_by(
      weights.size,
      row => leftover(signals.rows[row], curves, weights[row]),
    ),
  }
}

fn curves_for(signals: Signals, waves: [Wave]) -> List<List<F64>> {
  level = List.filled(signals.count, 1.0)
  ramp = List.filled_by(signals.count, i => F64(i) / F64(signals.count) - 0.5)
  var curves: List<List<F64>> = [level, ramp]
  for wave in waves { curves.append(wave_curves(signals, wave)) }

  curves
}

// A wave's cosine and sine. Each step turns and shrinks the last, which is quicker than `Wave.at`.
fn wave_curves(signals: Signals, wave: Wave) -> List<List<F64>> {
  turn_cosine = wave.at(Phasor { cosine: 1.0, sine: 0.0 }, signals.step_seconds)
  turn_sine = wave.at(Phasor { cosine: 0.0, sine: 1.0 }, signals.step_seconds)
  var cosines = List.filled(signals.count, 1.0), sines = List.filled(signals.count, 0.0)
  for i in 1..signals.count {
    cosines[i] = cosines[i - 1] * turn_cosine - sines[i - 1] * turn_sine
    sines[i] = sines[i - 1] * turn_cosine + cosines[i - 1] * turn_sine
  }

  [cosines, sines]
}

// Tries waves half a turn apart over the length of the signals, which can't step over a peak.
fn strongest_wave(signals: Signals) -> Wave {
  var best = Wave { hertz: slowest_hertz, decay_per_second: 0.0 }, most = 0.0
  var hertz = slowest_hertz
  while hertz <= fastest_hertz {
    for decay_per_second in trial_decays {
      wave = Wave { hertz, decay_per_second }
      explained = solve(wave_curves(signals, wave), signals.rows).explained
      if explained > most { (best, most) = (wave, explained) }
    }

    hertz += 0.5 / signals.seconds()
  }

  best
}

// Nudges each wave's period and decay while that helps, and then tries smaller nudges.
fn tune(signals: Signals, take start: List<Wave>) -> List<Wave> {
  var waves = start
  var most = explained_by(signals, waves)
  var nudge = 0.1
  for _ in 0..120 {
    before = most
    for which in 0..waves.size {
      for neighbor in neighbors(waves[which], nudge) {
        var trial = copy waves
        trial[which] = neighbor
        explained = explained_by(signals, trial)
        if explained > most { (waves, most) = (trial, explained) }
      }
    }

    if most - before <= 1e-7 * most { nudge /= 3.0 }
    if nudge < 0.0002 { break }
  }

  waves
}

fn explained_by(signals: Signals, waves: [Wave]) -> F64 {
  solve(curves_for(signals, waves), signals.rows).explained
}

fn neighbors(wave: Wave, nudge: F64) -> List<Wave> {
  near: List<Wave> = [
    Wave { ..wave, hertz: wave.hertz + nudge / tau },
    Wave { ..wave, hertz: wave.hertz - nudge / tau },
    Wave { ..wave, decay_per_second: wave.decay_per_second + nudge },
    Wave { ..wave, decay_per_second: wave.decay_per_second - nudge },
  ]

  near.filter(
    it => slowest_hertz <= it.hertz <= fastest_hertz
      and fastest_growth <= it.decay_per_second <= fastest_decay
  )
}
