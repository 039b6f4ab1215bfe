// The swings that follow a disturbance: their periods, who moves with whom, and how well each fits.
import math { tau }
import ../readings/recording { Recording, microhertz_per_hertz }
import ../readings/roster { Region }
import ./decay { Decay, FullSwing, Verdict }
import ./kicks { Steadied }
import ./margin { damping_margin, ringing_among, ringing_height }
import ./periods { Stretch, are_full_periods, full_periods, one_step, period_of }
import ./ringdown { FittedWave, Phasor, fit_ringdown }
import ./separation { Separated, separate }
import ./sighting { Threshold }
import ./trace { Point, fit_line, scatter }
import ./weighting { common_value }

// The fit begins once the shock has spread, and covers this long.
pub const settling_seconds = 2
pub const fitted_seconds = 40

// A full swing is clear if it's this many times the noise from before the disturbance. The noise
// is never taken as less than a floor, or the faintest tail of a clean swing would be judged too.
const clear_over_noise = 3.0
const noise_seconds = 20
const least_noise_hertz = 0.0001
const least_noise_share = 0.01

// If what came before stands clear of what the model leaves over, it may have been the swing itself
// as it built up. No more than this share of the smallest jump is then taken for noise.
const most_noise_share_of_jump = 0.08

// A station that swings less than this share of the widest one takes no side.
const still_share = 0.2

// Which way a station moves, compared with the one that swings most widely.
pub type Side = along | against | between | still

// `degrees` is how far the station lags the widest one, from -180 to 180.
pub data Part { key station: Int, height_hertz: F64, share: F64, degrees: F64, side: Side }

// `seen` is the swing as the readings show it, with the other swings taken out and each station
// weighted by its part. `fitted` is the model's answer. Both are at the widest station's scale.
pub type Mode {
  pub readonly period_seconds: F64,
  pub readonly parts: List<Part>,
  pub readonly seen: List<F64>,
  pub readonly fitted: List<F64>,
  pub readonly step_seconds: F64,
  pub readonly verdict: Verdict,
  // Where each full swing is, and the size under which one is lost in the noise.
  stretches: List<Stretch>,
  faintest: F64,
}
  claim are_full_periods(@stretches, @seen.size, period_of(@period_seconds, @step_seconds))

  // The verdict has one score for each full swing, which is that of the swing's own values.
  claim @fitted.size == @seen.size
    and @verdict.swings.size == @stretches.size
    and every turn, it in @stretches {
      @verdict.swings[turn]
        == grade_swing(@seen[it.from..it.to], @fitted[it.from..it.to], @faintest)
    }

  // The harm to rule out: a decay from readings that are too short to hold four swings.
  claim if @verdict.finding is :quoted(_) {
    4 * period_of(@period_seconds, @step_seconds) <= @seen.size * one_step
  }

pub fn Mode.stations_on(self, side: Side) -> List<Int> {
  @parts.filter(part => part.side == side).map(part => part.station)
}

pub data Swings { stations: List<Int>, first_sample: Int, seconds: F64, modes: List<Mode> }

// It's none if too few of the stations have enough readings. The slowest mode comes first.
pub fn find_swings(
  recording: Recording,
  stations: [Int],
  onset: Int,
  threshold: Threshold,
  regions: [Region] = [],
) -> Swings? {
  (rate, fit_begins) = (recording.rate, onset + settling_seconds * recording.rate)

  // A kick spoils only one swing's score, which the rule allows, but it would bend the whole fit.
  steady =
    Steadied(recording, onset - noise_seconds * rate, fit_begins + (fitted_seconds + 1) * rate)
  separated =
    try separate(steady.recording, stations, fit_begins - steady.offset, fitted_seconds, regions)
  fit = fit_ringdown(separated.signals)
  var modes = List<Mode>()
  for strength, wave in fit.waves {
    mode = describe(
      steady.recording,
      separated,
      wave,
      fit.leftovers,
      onset - steady.offset,
      threshold,
      regions,
    )

    // A lesser wave that can't fit two full swings is only patching up the others.
    good = mode.verdict.count(:good)
    is_shown = good >= 2 or (strength == 0 and good + mode.verdict.count(:poor) > 0)
    if is_shown { modes.push(mode) }
  }

  Swings {
    stations: separated.stations,
    first_sample: fit_begins,
    seconds: separated.signals.seconds(),
    modes: modes.sorted_by(mode => -mode.period_seconds),
  }
}

fn describe(
  recording: Recording,
  separated: Separated,
  fit: FittedWave,
  leftovers: [List<F64>],
  onset: Int,
  threshold: Threshold,
  regions: [Region],
) -> Mode {
  (wave, step_seconds) = (fit.wave, separated.signals.step_seconds)
  parts = parts_of(separated.stations, fit.phasors)
  weights = weights_of(parts)
  blend = Phasor {
    cosine: math.dot(weights, fit.phasors.map(it => it.cosine)),
    sine: math.dot(weights, fit.phasors.map(it => it.sine)),
  }

  fitted = List.filled_by(separated.signals.count, i => wave.at(blend, F64(i) * step_seconds))
  seen =
    List.filled_by(fitted.size, i => fitted[i] + math.dot(weights, leftovers.map(row => row[i])))
  before = blend_before(recording, separated.stations, weights, onset, regions)
  noise = if fit_line(before) is some(line) { scatter(before, line) } else { 0.0 }
  (period_seconds, faintest) = (1.0 / wave.hertz, faintest_clear(seen, fitted, noise, threshold))
  stretches = full_periods(seen.size, period_of(period_seconds, step_seconds))
  swings = stretches.map(it => grade_swing(seen[it.from..it.to], fitted[it.from..it.to], faintest))

  left_over = List.filled_by(seen.size, i => Point { sample: i, hertz: seen[i] - fitted[i] })
  ringing = ringing_among(
    ringing_height(before, period_seconds * F64(recording.rate)),
    ringing_height(left_over, period_seconds / step_seconds),
  )

  margin = damping_margin(wave, ringing / blend.height(), separated.signals)
  decay = Decay.around(wave.damping_ratio(), margin, wave.decay_per_second)
  Mode {
    period_seconds,
    parts,
    seen,
    fitted,
    step_seconds,
    verdict: Verdict(swings, decay),
    stretches,
    faintest,
  }
}

fn parts_of(stations: [Int], phasors: [Phasor]) -> List<Part> {
  widest = phasors.max_by(phasor => phasor.height()) else panic("a fit has two stations or more")
  List.filled_by(stations.size, i => {
    phasor = phasors[i]
    share = phasor.height() / widest.height()
    turn = phasor.sine.atan2(phasor.cosine) - widest.sine.atan2(widest.cosine)
    degrees = (turn.to_degrees() + 180.0).floor_mod(360.0) - 180.0
    Part {
      station: stations[i],
      height_hertz: phasor.height(),
      share,
      degrees,
      side: side_of(share, degrees),
    }
  })
}

fn side_of(share: F64, degrees: F64) -> Side {
  if share < still_share { return :still }
  if degrees.abs() <= 60.0 { return :along }
  if degrees.abs() >= 120.0 { :against } else { :between }
}

// A station's share, which is negative if it moves against the widest one.
pub fn Part.lean(self) -> F64 { @share * (@degrees / 360.0 * tau).cos() }

// Adding up the stations with these weights gives the widest one's swing, with less noise.
fn weights_of(parts: [Part]) -> List<F64> {
  total = parts.sum(part => part.lean().powi(2))
  parts.map(part => part.lean() / total)
}

// With no regions the weights add up to nothing, so the common frequency drops out by itself. With
// them it has to be taken out, or the grid's own wandering would pass for noise.
fn blend_before(
  recording: Recording,
  stations: [Int],
  weights: [F64],
  onset: Int,
  regions: [Region],
) -> List<Point> {
  var points = List<Point>()
  for sample in onset - noise_seconds * recording.rate..onset - recording.rate {
    readings = stations.filter_map(station => recording.stations[station].hertz(sample))
    if readings.size < stations.size { continue }
    common = if regions.is_empty() { 0.0 } else { common_value(regions, stations, readings) }
    points.push(Point { sample, hertz: math.dot(weights, readings) - weights.sum() * common })
  }

  points
}

fn faintest_clear(seen: [F64], fitted: [F64], earlier_noise: F64, threshold: Threshold) -> F64 {
  left_over = (misfit(seen, fitted) / F64(seen.size)).sqrt()
  most_noise = most_noise_share_of_jump * F64(threshold) / microhertz_per_hertz
  noise = if earlier_noise > clear_over_noise * left_over {
    max(min(earlier_noise, most_noise), left_over)
  } else {
    earlier_noise
  }

  // The tallest reading may be a burst, which mustn't hide the swings that tell against the model.
  tallest = fitted.map(value => value.abs()).max() else 0.0
  clear_over_noise * max(noise, max(least_noise_hertz, least_noise_share * tallest))
}

fn misfit(seen: [F64], fitted: [F64]) -> F64 {
  math.sum_of_pairs(seen, fitted, (a, b) => (a - b) * (a - b))
}

fn grade_swing(seen: [F64], fitted: [F64], faintest: F64) -> FullSwing {
  energy = math.dot(seen, seen)
  if max(energy, math.dot(fitted, fitted)) < faintest * faintest * F64(seen.size) {
    return :lost_in_noise
  }

  :clear((100.0 * (1.0 - misfit(seen, fitted) / energy)).floor().to_int_clamped(0, 100))
}
