// Which stations saw a jump at one moment, and what that lets it be called.
import ../readings/recording { Rate, Recording, Station }
import ../readings/roster { Region }
import ./gaps { bridged, longest_short_gap }
import ./shares { Shares, changed, counted, followed, jumping, portion, showing, weighted_way }

// A jump is a change of at least the threshold over this long.
pub const jump_seconds = 2

// In microhertz.
pub type Threshold = Int where it > 0

pub type Direction = fall | rise
pub type Motion = unknown | steady | jumped(Direction)
pub type Scope = one_station | regional | grid_wide

pub fn Direction.sign(self) -> F64 {
  if self == :fall { -1.0 } else { 1.0 }
}

pub fn Direction.opposite(self) -> Direction {
  if self == :fall { :rise } else { :fall }
}

// How a station has moved in the last 2 s. A spike would show twice: as it happens, and the other
// way 2 s later, when all that the station has done is to come back. So a reading that's a second
// before or after the earlier one has to bear it out, by being at least as near to it as to now.
pub fn motion_of(station: Station, sample: Size, rate: Rate, threshold: Threshold) -> Motion {
  earlier = sample - jump_seconds * rate
  now = station.microhertz(sample) else return :unknown
  before = station.microhertz(earlier) else return :unknown
  if (now - before).abs() < threshold { return :steady }
  was_held = bears_out(station, earlier - rate, before, now)
    or bears_out(station, earlier + rate, before, now)
  if not was_held { return :steady }
  if now < before { :jumped(:fall) } else { :jumped(:rise) }
}

fn bears_out(station: Station, sample: Int, before: Int, now: Int) -> Bool {
  station.microhertz(sample) is some(it) and (it - before).abs() <= (it - now).abs()
}

// How far a station has moved in the last 2 s, in microhertz, with its short gaps bridged.
fn change_of(station: Station, sample: Size, rate: Rate) -> Int? {
  longest = longest_short_gap(rate)
  (try bridged(station, sample, longest))
    - (try bridged(station, sample - jump_seconds * rate, longest))
}

// `along` stations jumped one way and `against` jumped the other. One station may carry the grid by
// its inertia, but it's never enough.
pub fn scope_of(along: Size, against: Size, carries_grid: Bool) -> Scope {
  if along >= 2 and carries_grid { return :grid_wide }
  if along + against >= 2 { :regional } else { :one_station }
}

// Only `Sighting.new` can make one, so every scope on the page comes from asking the stations.
pub type Sighting {
  pub readonly sample: Size,
  pub readonly direction: Direction,
  pub readonly along: List<Int>,
  pub readonly against: List<Int>,
  pub readonly reporting: Size,
  // It has these just when it was judged with regions.
  pub readonly shares: Shares?,
  // With regions, which way the weighted frequency had moved by over half the threshold, if it had.
  pub readonly weighted_way: Direction?,
  pub readonly scope: Scope,
}
  claim if @shares is none {
    (@scope == :grid_wide) == (@along.size >= 2 and @along.size * 2 > @reporting)
  }
  claim if @shares is some(it) {
    (along, against) = if @direction == :fall { (it.fell, it.rose) } else { (it.rose, it.fell) }
    (@scope == :grid_wide)
      == (@along.size >= 2 and (along - against) * 2 > it.total and @weighted_way == @direction)
  }
  claim (@scope == :one_station) == (@along.size + @against.size <= 1)

pub fn Sighting.new(
  recording: Recording,
  sample: Size,
  direction: Direction,
  threshold: Threshold,
  regions: [Region] = [],
) -> Sighting {
  claim result.sample == sample and result.direction == direction
  claim is_true_to(result, recording, threshold)
  claim is_borne_out(result, recording, threshold)
  claim has_true_shares(result, recording, threshold, regions)
  claim is_backed_by_inertia(result, recording, threshold, regions)
  claim is_backed_by_frequency(result, recording, threshold, regions)

  motions = recording.stations.map(station => motion_of(station, sample, recording.rate, threshold))
  along = positions_of(motions, :jumped(direction))
  against = positions_of(motions, :jumped(direction.opposite()))
  reporting = motions.count(motion => motion != :unknown)
  shares: Shares? = if regions.is_empty() { none } else { Shares(regions, motions) }
  proof motions_give_true_sums(recording, sample, threshold, regions, motions)
  proof portions_are_bounded(recording, sample, threshold, regions, :fall)
  proof portions_are_bounded(recording, sample, threshold, regions, :rise)
  way = weighted_way_at(recording, sample, threshold, regions)
  carries_grid = if shares is some(it) {
    it.is_majority(direction) and way == direction
  } else {
    along.size * 2 > reporting
  }

  scope = scope_of(along.size, against.size, carries_grid)
  Sighting { sample, direction, along, against, reporting, shares, weighted_way: way, scope }
}

fn weighted_way_at(
  recording: Recording,
  sample: Size,
  threshold: Threshold,
  regions: [Region],
) -> Direction? {
  claim every way: Direction {
    (result == way) == has_moved(recording, sample, way, threshold, regions)
  }

  if regions.is_empty() { return none }
  changes = recording.stations.map(station => change_of(station, sample, recording.rate))
  prove every it in regions { followed(it, changes) == followed_in(it, recording, sample) }
  prove every it in regions { changed(it, changes) == changed_in(it, recording, sample) }
  weighted_way(regions, changes, threshold)
}

// The same, with its sample counted from `samples` earlier.
pub fn Sighting.moved(self, samples: Int) -> Sighting {
  Sighting { ..self, sample: @sample + samples }
}

// Every station that jumped, either way.
pub fn Sighting.witnesses(self) -> List<Int> {
  claim is_permutation(result, @along + @against)

  (@along + @against).sorted()
}

fn positions_of(motions: [Motion], wanted: Motion) -> List<Int> {
  claim every position in result { 0 <= position < motions.size and motions[position] == wanted }
  claim every position in 0..motions.size {
    if motions[position] == wanted { result.has(position) }
  }

  claim every i in 1..result.size { result[i - 1] < result[i] }

  var positions = List<Int>()
  for position, motion in motions {
    if motion == wanted { positions.push(position) }
  }

  positions
}

// Whether a station has the two readings that it takes to see a jump.
spec fn has_both(station: Station, sample: Int, rate: Int) -> Bool {
  earlier = sample - 2 * rate
  if earlier < 0 or sample >= station.readings.size { return false }
  station.readings[earlier] != 0 and station.readings[sample] != 0
}

// Whether a station's own readings show the jump. This is written apart from `motion_of`, so that
// a slip in one can't hide in the other.
pub spec fn saw(
  recording: Recording,
  station: Int,
  sample: Int,
  direction: Direction,
  threshold: Int,
) -> Bool {
  if not (0 <= station < recording.stations.size) { return false }
  if not has_both(recording.stations[station], sample, recording.rate) { return false }
  (readings, rate) = (recording.stations[station].readings, recording.rate)
  way = if direction == :fall { -1 } else { 1 }
  change = way * (Int(readings[sample]) - Int(readings[sample - 2 * rate]))
  change >= threshold
    and (has_come_half(readings, sample - 3 * rate, sample, way, change)
      or has_come_half(readings, sample - rate, sample, way, change))
}

// Whether there's a reading at `from`, and at least half of the change has come since.
spec fn has_come_half(readings: [i32], from: Int, sample: Int, way: Int, change: Int) -> Bool {
  if not (0 <= from <= sample < readings.size) { return false }
  readings[from] != 0 and 2 * way * (Int(readings[sample]) - Int(readings[from])) >= change
}

// Its two lists have just the stations that jumped each way, once each, and its count is right.
pub spec fn is_true_to(sighting: Sighting, recording: Recording, threshold: Int) -> Bool {
  other_way: Direction = if sighting.direction == :fall { :rise } else { :fall }
  lists_who_saw(sighting.along, recording, sighting.sample, sighting.direction, threshold)
    and lists_who_saw(sighting.against, recording, sighting.sample, other_way, threshold)
    and sighting.reporting
      == recording.stations.count(it => has_both(it, sighting.sample, recording.rate))
}

spec fn lists_who_saw(
  listed: [Int],
  recording: Recording,
  sample: Int,
  direction: Direction,
  threshold: Int,
) -> Bool {
  (every station in listed { saw(recording, station, sample, direction, threshold) })
    and (every station in 0..recording.stations.size {
      if saw(recording, station, sample, direction, threshold) { listed.has(station) }
    })
    and every i in 1..listed.size { listed[i - 1] < listed[i] }
}

// It has shares just when there are regions, and they're those that the stations' own readings
// give.
pub spec fn has_true_shares(
  sighting: Sighting,
  recording: Recording,
  threshold: Int,
  regions: [Region],
) -> Bool {
  shares = sighting.shares else return regions.is_empty()
  sample = sighting.sample
  not regions.is_empty()
    and shares.total == regions.sum(it => counted(it, able_in(it, recording, sample)))
    and shares.fell == regions.sum(
      it => portion(
        it,
        seeing_in(it, recording, sample, :fall, threshold),
        able_in(it, recording, sample),
      )
    )
    and shares.rose == regions.sum(
      it => portion(
        it,
        seeing_in(it, recording, sample, :rise, threshold),
        able_in(it, recording, sample),
      )
    )
}

// The harm to rule out: a light region's many meters outvote the rest. However many stations saw a
// grid-wide jump, their regions have more than half of the inertia that was reporting.
pub spec fn is_backed_by_inertia(
  sighting: Sighting,
  recording: Recording,
  threshold: Int,
  regions: [Region],
) -> Bool {
  if regions.is_empty() or sighting.scope != :grid_wide { return true }
  (sample, way) = (sighting.sample, sighting.direction)
  2 * regions.sum(it => counted(it, seeing_in(it, recording, sample, way, threshold)))
    > regions.sum(it => counted(it, able_in(it, recording, sample)))
}

// The harm to rule out: the grid is said to have lost power though its frequency stayed where it
// was. With regions, that has gone a grid-wide jump's way by over half the threshold, and whichever
// way it has gone so far is on record.
pub spec fn is_backed_by_frequency(
  sighting: Sighting,
  recording: Recording,
  threshold: Int,
  regions: [Region],
) -> Bool {
  regions.is_empty() or every way: Direction {
    moved = has_moved(recording, sighting.sample, way, threshold, regions)
    (sighting.weighted_way == way) == moved
      and if sighting.scope == :grid_wide and sighting.direction == way { moved }
  }
}

spec fn has_moved(
  recording: Recording,
  sample: Size,
  way: Direction,
  threshold: Int,
  regions: [Region],
) -> Bool {
  moved = regions.sum(
    it => portion(it, changed_in(it, recording, sample), followed_in(it, recording, sample))
  )

  2 * (if way == :fall { -moved } else { moved })
    > threshold * regions.sum(it => counted(it, followed_in(it, recording, sample)))
}

// How many of a region's stations can be followed through the 2 s, and the sum of their changes.
spec fn followed_in(region: Region, recording: Recording, sample: Size) -> Int {
  region.stations.count(it => change_at(recording, it, sample) is not none)
}

spec fn changed_in(region: Region, recording: Recording, sample: Size) -> Int {
  region.stations.sum(it => change_at(recording, it, sample) else 0)
}

// The fifth of a second is the longest gap that may be bridged.
spec fn change_at(recording: Recording, station: Int, sample: Size) -> Int? {
  (source, rate) = (try recording.stations.get(station), recording.rate)
  (try bridged(source, sample, rate / 5)) - (try bridged(source, sample - 2 * rate, rate / 5))
}

spec fn able_in(region: Region, recording: Recording, sample: Int) -> Int {
  region.stations.count(it => {
    0 <= it < recording.stations.size and has_both(recording.stations[it], sample, recording.rate)
  })
}

spec fn seeing_in(
  region: Region,
  recording: Recording,
  sample: Int,
  way: Direction,
  threshold: Int,
) -> Int {
  region.stations.count(it => saw(recording, it, sample, way, threshold))
}

// Sums that go by the stations' motions are the same as those that go by their readings.
proof fn motions_give_true_sums(
  recording: Recording,
  sample: Size,
  threshold: Threshold,
  regions: [Region],
  motions: [Motion],
) {
  require motions.size == recording.stations.size
  require every i, motion in motions {
    (motion != :unknown) == has_both(recording.stations[i], sample, recording.rate)
      and (motion == :jumped(:fall)) == saw(recording, i, sample, :fall, threshold)
      and (motion == :jumped(:rise)) == saw(recording, i, sample, :rise, threshold)
  }

  claim regions.sum(it => counted(it, showing(it, motions)))
    == regions.sum(it => counted(it, able_in(it, recording, sample)))
  claim regions.sum(it => portion(it, jumping(it, motions, :fall), showing(it, motions)))
    == regions.sum(
      it => portion(
        it,
        seeing_in(it, recording, sample, :fall, threshold),
        able_in(it, recording, sample),
      )
    )
  claim regions.sum(it => portion(it, jumping(it, motions, :rise), showing(it, motions)))
    == regions.sum(
      it => portion(
        it,
        seeing_in(it, recording, sample, :rise, threshold),
        able_in(it, recording, sample),
      )
    )

  prove every it in regions { showing(it, motions) == able_in(it, recording, sample) }
  prove every it in regions {
    jumping(it, motions, :fall) == seeing_in(it, recording, sample, :fall, threshold)
  }

  prove every it in regions {
    jumping(it, motions, :rise) == seeing_in(it, recording, sample, :rise, threshold)
  }
}

// No more inertia jumps one way than the regions that saw it have.
proof fn portions_are_bounded(
  recording: Recording,
  sample: Size,
  threshold: Threshold,
  regions: [Region],
  way: Direction,
) {
  claim 0
    <= regions.sum(
      it => portion(
        it,
        seeing_in(it, recording, sample, way, threshold),
        able_in(it, recording, sample),
      )
    )
    <= regions.sum(it => counted(it, seeing_in(it, recording, sample, way, threshold)))

  prove every it in regions {
    0 <= seeing_in(it, recording, sample, way, threshold) <= able_in(it, recording, sample)
  }
}

// The harms to rule out: nothing is grid-wide or regional unless two different stations really saw
// it, and nothing is blamed on one station if another saw it too.
pub spec fn is_borne_out(sighting: Sighting, recording: Recording, threshold: Int) -> Bool {
  (sample, along, all) = (sighting.sample, sighting.along, sighting.along + sighting.against)
  match sighting.scope {
    :grid_wide => along.size >= 2
      and along[0] != along[1]
      and saw(recording, along[0], sample, sighting.direction, threshold)
      and saw(recording, along[1], sample, sighting.direction, threshold)
    :regional => all.size >= 2
      and all[0] != all[1]
      and saw_either(recording, all[0], sample, threshold)
      and saw_either(recording, all[1], sample, threshold)
    :one_station => every station in 0..recording.stations.size {
      if saw_either(recording, station, sample, threshold) { all == [station] }
    }
  }
}

pub spec fn saw_either(recording: Recording, station: Int, sample: Int, threshold: Int) -> Bool {
  saw(recording, station, sample, :fall, threshold)
    or saw(recording, station, sample, :rise, threshold)
}
