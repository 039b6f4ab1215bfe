// How far apart the stations are at one moment. A bad meter that can't be told from the grid stays
// in the common frequency, but it shows by disagreeing with the others.
import ../readings/recording { microhertz_per_hertz }

pub data Reading { station: Int, microhertz: Int }

pub fn Reading.hertz(self) -> F64 { F64(@microhertz) / microhertz_per_hertz }

pub data Spread { highest: Reading, lowest: Reading }

// It's none unless they're further apart than half of a fall's depth, which is in microhertz.
pub fn wide_spread(readings: [Reading], depth: Int) -> Spread? {
  claim (result is not none) == any a in readings {
    any b in readings { 2 * (a.microhertz - b.microhertz) > depth }
  }

  claim if result is some(it) {
    readings.has(it.highest) and readings.has(it.lowest) and every other in readings {
      it.lowest.microhertz <= other.microhertz <= it.highest.microhertz
    }
  }

  highest = try readings.max_by(it => it.microhertz)
  lowest = try readings.min_by(it => it.microhertz)
  if 2 * (highest.microhertz - lowest.microhertz) > depth {
    Spread { highest, lowest }
  } else {
    none
  }
}
