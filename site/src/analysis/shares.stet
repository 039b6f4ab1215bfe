// How much of the grid's inertia is jumping each way at one moment, and which way it has moved as a
// whole. It's counted in whole numbers, since floats would put exactly half on either side.
import ../readings/assembly { most_stations }
import ../readings/roster { Inertia, Region }
import ./sighting { Direction, Motion, Threshold }

const joules_per_gigawatt_second = 1_000_000_000.0

// Any number of stations can split this evenly.
const parts_per_joule: i128 = 5_354_228_880

expect parts_per_joule % each(1..=most_stations) == 0

// In parts of a joule. `total` leaves out the regions in which no station could show a jump, and
// it `is_partial` if there are any.
pub data Shares { fell: i128, rose: i128, total: i128, is_partial: Bool }

// `motions` has one for each station.
pub fn Shares.new(regions: [Region], motions: [Motion]) -> Shares {
  claim result.total == regions.sum(it => counted(it, showing(it, motions)))
  claim result.fell
    == regions.sum(it => portion(it, jumping(it, motions, :fall), showing(it, motions)))
  claim result.rose
    == regions.sum(it => portion(it, jumping(it, motions, :rise), showing(it, motions)))

  var shares = Shares { fell: 0, rose: 0, total: 0, is_partial: false }
  for region in regions {
    reporting = region.stations.count(it => motions[it] != :unknown)
    if reporting == 0 {
      shares.is_partial = true
      continue
    }

    whole = parts_of(region.inertia)
    share = whole / reporting
    shares.fell += share * region.stations.count(it => motions[it] == :jumped(:fall))
    shares.rose += share * region.stations.count(it => motions[it] == :jumped(:rise))
    shares.total += whole
  }

  shares
}

// Which way the stations' changes go by over half the threshold, when they're weighted by inertia.
// `changes` has one for each station, in microhertz. A region that has none is left out.
pub fn weighted_way(regions: [Region], changes: [Int?], threshold: Threshold) -> Direction? {
  spec moved_in_all = regions.sum(it => portion(it, changed(it, changes), followed(it, changes)))
  spec least = threshold * regions.sum(it => counted(it, followed(it, changes)))
  claim (result == :rise) == (2 * moved_in_all > least)
  claim (result == :fall) == (-2 * moved_in_all > least)

  var moved: i128 = 0, total: i128 = 0
  for at, region in regions {
    invariant moved
      == regions[..at].sum(it => portion(it, changed(it, changes), followed(it, changes)))
    invariant total == regions[..at].sum(it => counted(it, followed(it, changes))) and total >= 0

    reporting = region.stations.count(it => changes[it] is not none)
    if reporting == 0 { continue }
    whole = parts_of(region.inertia)
    moved += whole / reporting * region.stations.sum(it => changes[it] else 0)
    total += whole
  }

  if 2 * moved.abs() <= threshold * total { return none }
  if moved < 0 { :fall } else { :rise }
}

pub spec fn followed(region: Region, changes: [Int?]) -> Int {
  region.stations.count(it => changes.get(it) is some(change) and change is not none)
}

pub spec fn changed(region: Region, changes: [Int?]) -> Int {
  region.stations.sum(it => if changes.get(it) is some(some(change)) { change } else { 0 })
}

// How many of a region's stations have the readings to show a jump.
pub spec fn showing(region: Region, motions: [Motion]) -> Int {
  region.stations.count(it => motions.get(it) is some(motion) and motion != :unknown)
}

pub spec fn jumping(region: Region, motions: [Motion], way: Direction) -> Int {
  region.stations.count(it => motions.get(it) is some(motion) and motion == :jumped(way))
}

// A region's whole inertia, so long as it has any of the `stations` in question.
pub spec fn counted(region: Region, stations: Int) -> Int {
  if stations == 0 { 0 } else { parts_of(region.inertia) }
}

// The inertia that `stations` of a region have, when it's split equally among `reporting`.
pub spec fn portion(region: Region, stations: Int, reporting: Int) -> Int {
  claim if 0 <= stations <= reporting { 0 <= result <= counted(region, stations) }

  if reporting == 0 { 0 } else { parts_of(region.inertia) / reporting * stations }
}

// The split loses nothing, so a region's say goes by the share of its meters that jump, and not by
// how many it has.
pub proof fn more_meters_have_no_more_say(region: Region, stations: Int, reporting: Int) {
  require 1 <= reporting <= most_stations
  claim portion(region, stations, reporting) * reporting == counted(region, reporting) * stations
}

fn parts_of(inertia: Inertia) -> i128 {
  joules = (inertia * joules_per_gigawatt_second).round().to_int(low: 1) else panic("it's in range")
  parts_per_joule * joules
}

// To the nearest whole number. Some station has to have been reporting.
pub fn Shares.percent(self, part: i128) -> Int {
  require @total > 0 and part >= 0
  claim 2 * (100 * part - result * @total).abs() <= @total

  Int((200 * part + @total) / (2 * @total))
}

// What jumps the other way is taken off, since a swing cancels.
pub fn Shares.is_majority(self, direction: Direction) -> Bool {
  left = if direction == :fall { @fell - @rose } else { @rose - @fell }
  2 * left > @total
}
