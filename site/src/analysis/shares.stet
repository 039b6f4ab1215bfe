// How much of the grid's inertia is jumping each way at one moment. It's counted in whole numbers,
// since floats would put exactly half on either side of a majority.
import ../readings/assembly { most_stations }
import ../readings/roster { Inertia, Region }
import ./sighting { Direction, Motion }

const joules_per_gigawatt_second = 1_000_000_000.0

// Any number of stations can split this evenly.
const parts_per_joule: i128 = 5_354_228_880

expect parts_per_joule % each(1..=most_stations) == 0

// In parts of a joule. `total` leaves out the regions in which no station could show a jump, and
// it `is_partial` if there are any.
pub data Shares { fell: i128, rose: i128, total: i128, is_partial: Bool }

// `motions` has one for each station.
pub fn Shares.new(regions: [Region], motions: [Motion]) -> Shares {
  var shares = Shares { fell: 0, rose: 0, total: 0, is_partial: false }
  for region in regions {
    reporting = region.stations.count(it => motions[it] != :unknown)
    if reporting == 0 {
      shares.is_partial = true
      continue
    }

    whole = parts_of(region.inertia)
    share = whole / reporting
    shares.fell += share * region.stations.count(it => motions[it] == :jumped(:fall))
    shares.rose += share * region.stations.count(it => motions[it] == :jumped(:rise))
    shares.total += whole
  }

  shares
}

fn parts_of(inertia: Inertia) -> i128 {
  joules = (inertia * joules_per_gigawatt_second).round().to_int() else panic("an inertia is small")
  parts_per_joule * joules
}

// To the nearest whole number. Some station has to have been reporting.
pub fn Shares.percent(self, part: i128) -> Int {
  require @total > 0

  Int((200 * part + @total) / (2 * @total))
}

// What jumps the other way is taken off, since a swing cancels.
pub fn Shares.is_majority(self, direction: Direction) -> Bool {
  left = if direction == :fall { @fell - @rose } else { @rose - @fell }
  2 * left > @total
}
