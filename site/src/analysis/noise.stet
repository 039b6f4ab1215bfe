// How small a jump can be told from the meters' noise. Below that, a day has so many samples that
// noise at several stations will line up by chance.
import ../readings/recording { Recording, Station }
import ./sighting { Threshold }

pub const thresholds: List<Threshold> = [5000, 10_000, 20_000, 40_000, 80_000, 160_000]
const usual_threshold = 20_000

const most_samples = 5000

// In microhertz. Any finer rounding is well under the smallest jump or kick.
const rounding_steps = [10_000, 5000]

// For random noise, the middle size of a bend is 1.65 standard deviations, and a change over two
// seconds has 1.41. Six of the second kind are passed about once in a billion samples.
const noise_over_bend = 6.0 * 1.41 / 1.65

// The largest jump, in microhertz, that noise is likely to make. It goes by the typical station,
// so that one bad meter doesn't blind the page to small trips.
pub fn noise_jump(recording: Recording) -> Int { middle_of(recording.stations.map(noise_jump_at)) }

// Rounded readings mostly have no bend at all, but can still flicker a step to either side.
pub fn noise_jump_at(station: Station) -> Int {
  max((noise_over_bend * F64(typical_bend(station))).to_int_clamped(), 2 * rounding_step(station))
}

fn rounding_step(station: Station) -> Int {
  rounding_steps.first_where(step => station.readings.all(it => Int(it) % step == 0)) else 0
}

pub fn threshold_above(noise: Int) -> Threshold {
  thresholds.first_where(it => it >= max(noise, usual_threshold))
    else thresholds[thresholds.size - 1]
}

// A bend is how much one step differs from the next, which a real fall hardly adds to.
fn typical_bend(station: Station) -> Int {
  var bends = List<Int>()
  stride = station.readings.size / most_samples + 1
  for count in 0..station.readings.size / stride {
    before = station.microhertz(count * stride) else continue
    middle = station.microhertz(count * stride + 1) else continue
    after = station.microhertz(count * stride + 2) else continue
    bends.push((before - 2 * middle + after).abs())
  }

  middle_of(bends)
}

fn middle_of(values: [Int]) -> Int { values.sorted().get((values.size - 1) / 2) else 0 }
