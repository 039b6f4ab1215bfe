// Finds a meter that leaves the others without a sharp step: one that freezes, creeps off, or is
// cut off from the grid. Stations on one grid can only swing about one another.
import ../readings/recording { Recording }
import ./trace { average, mean_hertz }

// The slowest swing changes sides twice in this time.
const apart_seconds = 10
const apart_hertz = 0.02

const looks_per_second = 5

// It takes a majority to say who has parted, and two against one is the least.
const fewest_votes = 3

// Even one trusted station can then outvote one that isn't.
const trusted_votes = 2

// A station is compared with the others until just before the sample `until`.
pub data Watched { station: Int, until: Int }

// It has been to one side of the others ever since `sample`, and far to that side for the last
// `far_looks`. `level` is what it read while all was calm, since a meter may always read high.
data Watch {
  watched: Watched,
  votes: Int,
  level: F64,
  sample: Int,
  change: F64 = 0.0,
  lean: F64 = 0.0,
  far_looks: Int = 0,
  still_looks: Int = 0,
}

// The same stations, but each that parts from the others only until it began to. All was calm from
// the sample `from` through `calm_end`. A station has one vote on where the grid is, unless it's
// `trusted`.
pub fn until_parting(
  recording: Recording,
  stations: [Watched],
  from: Int,
  calm_end: Int,
  trusted: [Int],
) -> List<Watched> {
  var watches = stations.filter_map(watched => {
    calm = average(recording, [watched.station], from, calm_end + 1).points(from, calm_end)
    votes = if trusted.has(watched.station) { trusted_votes } else { 1 }
    Watch { watched, votes, level: try mean_hertz(calm), sample: calm_end }
  })

  stride = recording.rate / looks_per_second
  looks_apart = apart_seconds * recording.rate / stride
  var parted_at = Map<Int, Int>(), sample = calm_end
  loop {
    votes = watches.sum(it => it.votes)
    if votes < fewest_votes { break }
    if middle_change(watches, recording, sample) is some(middle) {
      for edit watch in watches {
        watch.note(sample, watch.change_at(recording, sample) else continue, middle)
      }
    }

    // If most of them have frozen, the one that's apart may be the only sound one.
    moving = watches.sum(it => if it.still_looks < looks_apart { it.votes } else { 0 })
    for watch in watches {
      if watch.far_looks >= looks_apart and 2 * moving > votes {
        parted_at[watch.watched.station] = watch.sample
      }
    }

    sample += stride
    watches.retain(it => sample < it.watched.until and not parted_at.has(it.watched.station))
  }

  stations.map(it => Watched { ..it, until: parted_at.get(it.station) else it.until })
}

fn Watch.change_at(self, recording: Recording, sample: Int) -> F64? {
  (try recording.stations[@watched.station].hertz(sample)) - @level
}

// The change that has no more than half of the votes on either side. If they split evenly, it's
// anything from `low` to `high`.
data Middle { low: F64, high: F64 }

data Ballot { change: F64, votes: Int }

// It's none if no station has a reading.
fn middle_change(watches: [Watch], recording: Recording, sample: Int) -> Middle? {
  var ballots = watches.filter_map(it => Ballot {
    change: try it.change_at(recording, sample),
    votes: it.votes,
  })

  ballots.sort_by(it => it.change)
  total = ballots.sum(it => it.votes)
  var counted = 0
  for i, ballot in ballots {
    counted += ballot.votes
    if 2 * counted > total { return Middle { low: ballot.change, high: ballot.change } }
    if 2 * counted == total {
      return Middle { low: ballot.change, high: ballots[i + 1].change }
    }
  }

  none
}

// A frozen meter doesn't rejoin the others when they happen to pass it.
fn Watch.note(edit self, sample: Int, change: F64, middle: Middle) {
  lean = change - change.clamp(middle.low, middle.high)
  has_crossed = lean * @lean <= 0.0
  if has_crossed and change != @change { @sample = sample }
  @far_looks = if lean.abs() >= apart_hertz and not has_crossed { @far_looks + 1 } else { 0 }
  @still_looks = if change == @change { @still_looks + 1 } else { 0 }
  (@change, @lean) = (change, lean)
}
