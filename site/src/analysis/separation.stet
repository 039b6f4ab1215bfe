// Takes the common fall out of the stations' readings, which leaves their swings.
import math { tau }
import ../readings/recording { Recording }
import ../readings/roster { Region }
import ./ringdown { Signals }
import ./trace { Trace, average, bridged_average, mean_hertz }
import ./weighting { common_value }

// Faster readings are averaged in blocks down to about this rate, which is plenty for a swing.
const fitting_rate = 10

// In a plain average, a ripple near that rate would pass for a slow swing. So each one is weighted,
// over this long on either side, to keep what's under 2 Hz and shut out what's over 7.5 Hz.
const smoothing_seconds = 0.5
const smoothing_hertz = 4.75

// A straight line is drawn across this many empty blocks. A longer gap ends a station's readings.
const longest_bridge = 2

const shortest_seconds = 3

// Row `i` of the signals is how far `stations[i]` is from their common frequency, in hertz.
pub data Separated { stations: List<Int>, signals: Signals }

// Uses the longest stretch after `from` that most of the stations, and at least two, cover.
pub fn separate(
  recording: Recording,
  stations: [Int],
  from: Int,
  seconds: Int,
  regions: [Region],
) -> Separated? {
  block = max(recording.rate / fitting_rate, 1)
  runs =
    stations.map(station => unbroken_run(recording, station, from, seconds * recording.rate, block))
  count = try runs.map(run => run.size).sorted().reversed().get(max(stations.size / 2, 1))
  if count * block < shortest_seconds * recording.rate { return none }

  var kept = List<Int>(), rows = List<List<F64>>()
  for position, run in runs {
    if run.size < count { continue }
    kept.push(stations[position])
    rows.push(run[..count])
  }

  for i in 0..count {
    common = common_value(regions, kept, rows.map(row => row[i]))
    for edit row in rows { row[i] -= common }
  }

  Separated {
    stations: kept,
    signals: Signals { rows, count, step_seconds: recording.seconds_in(block) },
  }
}

// A station's average over each block, as far as its first long gap.
fn unbroken_run(
  recording: Recording,
  station: Int,
  from: Int,
  samples: Int,
  block: Int,
) -> List<F64> {
  trace = average(recording, [station], from, from + samples)
  weights = smoothing_weights(recording, block)
  margin = (weights.size - block) / 2
  bridged = bridged_average(recording, [station], from - margin, from + samples + margin)
  var run = List<F64>()
  for position in 0..samples / block {
    start = from + position * block
    plain = mean_hertz(trace.points(start, start + block - 1)) else continue
    value = smoothed(bridged, start - margin, weights) else plain
    empty = position - run.size
    if empty > longest_bridge { break }
    before = run.last() else value
    for step in 1..=empty {
      run.push(before + (value - before) * F64(step) / F64(empty + 1))
    }

    run.push(value)
  }

  run
}

// A low-pass filter, which is a sinc in a Blackman window, centered on a block. They add up to 1.
fn smoothing_weights(recording: Recording, block: Int) -> List<F64> {
  if block == 1 { return [1.0] }
  count = block + 2 * recording.samples_in(smoothing_seconds)
  weights = List.filled_by(count, i => {
    from_middle = F64(i) - F64(count - 1) / 2.0
    (turn, across) =
      (tau * smoothing_hertz * from_middle / F64(recording.rate), tau * from_middle / F64(count))
    sinc = if turn == 0.0 { 1.0 } else { turn.sin() / turn }
    sinc * (0.42 + 0.5 * across.cos() + 0.08 * (2.0 * across).cos())
  })

  total = weights.sum()
  weights.map(weight => weight / total)
}

// It's none beside a long gap or an end of the readings.
fn smoothed(trace: Trace, first: Int, weights: [F64]) -> F64? {
  var total = 0.0
  for i, weight in weights { total += weight * (try trace.at(first + i)) }

  total
}
