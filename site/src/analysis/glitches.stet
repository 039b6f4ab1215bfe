// Finds a meter that jumps by itself in the middle of a real disturbance. Left in the average, it
// would pass for the lowest point or spoil the swings.
import ../readings/recording { Recording, Station }

const smallest_glitch_microhertz = 20_000

// A real shock also moves the neighbors within this time, by a fair share of as much.
const nearby_seconds = 2
const times_larger = 4

// The first sample at which a station steps far more sharply than any of the others does nearby.
pub fn first_glitch(recording: Recording, station: Int, from: Int, to: Int) -> Int? {
  nearby = nearby_seconds * recording.rate
  for sample in from..to {
    step = step_at(recording.stations[station], sample)
    if step < smallest_glitch_microhertz { continue }
    others = recording.every_station().filter(other => other != station)
    is_shared = others.any(other => {
      has_step(
        recording.stations[other],
        sample - nearby,
        sample + nearby,
        step.ceil_div(times_larger),
      )
    })

    if not is_shared { return sample }
  }

  none
}

// The size of the change from the sample before. A gap shows no change.
fn step_at(station: Station, sample: Int) -> Int {
  now = station.microhertz(sample) else return 0
  before = station.microhertz(sample - 1) else return 0
  (now - before).abs()
}

fn has_step(station: Station, from: Int, through: Int, least: Int) -> Bool {
  for sample in from..=through {
    if step_at(station, sample) >= least { return true }
  }

  false
}
