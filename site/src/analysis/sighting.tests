import ../readings/recording { missed }

// Looks for a fall of 20 mHz, after each station has changed by so many microhertz.
fn look_at(changes: [Int?]) -> Sighting {
  stations = changes.map(change => {
    var readings = List.filled(20, i32(50_000_000))
    readings.push(if change is some(amount) { i32(50_000_000 + amount) } else { missed })
    Station { name: "", readings }
  })

  Sighting(Recording { stations, sample_count: 21, rate: 10 }, 20, :fall, 20_000)
}

test "a fall at one station isn't grid-wide, however large, even if no other reports" {
  expect look_at([-900_000, 0, 0]).scope == :one_station
  expect look_at([-900_000, none, none]).scope == :one_station
  expect look_at([-900_000]).scope == :one_station
}

test "a fall is grid-wide when more than half of those reporting see it" {
  expect look_at([-30_000, -30_000, 0]).scope == :grid_wide
  expect look_at([-30_000, -30_000, 0, 0]).scope == :regional
  expect look_at([-30_000, -30_000, 0, none]).scope == :grid_wide
}

test "stations that jump opposite ways don't make a grid-wide fall" {
  sighting = look_at([30_000, -30_000])
  expect sighting.scope == :regional
  expect sighting.along == [1] and sighting.against == [0] and sighting.witnesses() == [0, 1]
}

test "a change of exactly the threshold counts" {
  expect look_at([-20_000, -19_999, -20_001]).along == [0, 2]
}
