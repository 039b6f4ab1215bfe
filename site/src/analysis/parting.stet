// Finds a meter that leaves the others without a sharp step: one that freezes, creeps off, or is
// cut off from the grid. Stations on one grid can only swing about one another.
import ../readings/recording { Recording }
import ./trace { average, mean_hertz }

// The slowest swing changes sides twice in this time.
const apart_seconds = 10
const apart_hertz = 0.02

const looks_per_second = 5

// A station is compared with the others until just before the sample `until`.
pub data Watched { station: Int, until: Int }

// It has been to one side of the others ever since `sample`, and far to that side for the last
// `far_looks`. `level` is what it read while all was calm, since a meter may always read high.
data Watch {
  watched: Watched,
  level: F64,
  sample: Int,
  change: F64 = 0.0,
  lean: F64 = 0.0,
  far_looks: Int = 0,
  still_looks: Int = 0,
}

// The same stations, but each that parts from the others only until it began to. All was calm from
// the sample `from` through `calm_end`.
pub fn until_parting(
  recording: Recording,
  stations: [Watched],
  from: Int,
  calm_end: Int,
) -> List<Watched> {
  var watches = stations.filter_map(watched => {
    calm = average(recording, [watched.station], from, calm_end + 1).points(from, calm_end)
    Watch { watched, level: try mean_hertz(calm), sample: calm_end }
  })

  stride = recording.rate / looks_per_second
  looks_apart = apart_seconds * recording.rate / stride
  var parted_at = Map<Int, Int>(), sample = calm_end
  while watches.size >= 3 {
    changes = watches.filter_map(watch => watch.change_at(recording, sample)).sorted()
    for edit watch in watches {
      watch.note(sample, watch.change_at(recording, sample) else continue, changes)
    }

    // If most of them have frozen, the one that's apart may be the only sound one.
    moving = watches.count(it => it.still_looks < looks_apart)
    for watch in watches {
      if watch.far_looks >= looks_apart and 2 * moving > watches.size {
        parted_at[watch.watched.station] = watch.sample
      }
    }

    sample += stride
    watches.retain(it => sample < it.watched.until and not parted_at.has(it.watched.station))
  }

  stations.map(it => Watched { ..it, until: parted_at.get(it.station) else it.until })
}

fn Watch.change_at(self, recording: Recording, sample: Int) -> F64? {
  (try recording.stations[@watched.station].hertz(sample)) - @level
}

// How far a value is beyond more than half of all the values, which are in order and include it.
fn lean_of(value: F64, all: [F64]) -> F64 {
  value - value.clamp(all[(all.size - 1) / 2], all[all.size / 2])
}

// A frozen meter doesn't rejoin the others when they happen to pass it.
fn Watch.note(edit self, sample: Int, change: F64, all: [F64]) {
  lean = lean_of(change, all)
  has_crossed = lean * @lean <= 0.0
  if has_crossed and change != @change { @sample = sample }
  @far_looks = if lean.abs() >= apart_hertz and not has_crossed { @far_looks + 1 } else { 0 }
  @still_looks = if change == @change { @still_looks + 1 } else { 0 }
  (@change, @lean) = (change, lean)
}
