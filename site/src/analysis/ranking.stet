// The order in which a disturbance reached the stations, and which of them can't be told apart.

pub data Arrival { station: Int, sample: Size }

// `tied_with` has just the stations that are within one sample of this one. Ties can form a chain
// whose ends are farther apart than that, and then the whole chain shares a place.
pub data Ranked { arrival: Arrival, place: Int, tied_with: List<Int> }

pub fn rank(arrivals: [Arrival]) -> List<Ranked> {
  claim is_permutation(result.map(row => row.arrival), arrivals)
  claim is_ranking(result)

  in_order = arrivals.sorted_by(arrival => arrival.sample)
  places = places_of(in_order)
  List.filled_by(in_order.size, i => {
    Ranked { arrival: in_order[i], place: places[i], tied_with: ties_of(in_order[i], arrivals) }
  })
}

// The stations that share first place.
pub fn first_stations(rows: [Ranked]) -> List<Int> {
  proved require is_ranking(rows)
  claim result.size <= rows.size
  claim every i, row in rows {
    if i < result.size {
      row.place == 1 and result[i] == row.arrival.station
    } else {
      row.place > 1
    }
  }

  var stations = List<Int>()
  for row in rows {
    if row.place > 1 { break }
    stations.push(row.arrival.station)
  }

  stations
}

pub spec fn is_ranking(rows: [Ranked]) -> Bool {
  has_every_tie(rows) and has_no_false_tie(rows) and is_in_order(rows) and is_never_unfair(rows)
}

// Arrivals within one sample of each other share a place, and each names the other.
spec fn has_every_tie(rows: [Ranked]) -> Bool {
  every a in rows {
    every b in rows {
      if (a.arrival.sample - b.arrival.sample).abs() <= 1 {
        a.place == b.place
          and (a.arrival.station == b.arrival.station or a.tied_with.has(b.arrival.station))
      }
    }
  }
}

spec fn has_no_false_tie(rows: [Ranked]) -> Bool {
  every row in rows {
    every station in row.tied_with {
      station != row.arrival.station and any other in rows {
        other.arrival.station == station and (other.arrival.sample - row.arrival.sample).abs() <= 1
      }
    }
  }
}

// The earliest comes first, and a gap of two samples or more always starts a new place.
spec fn is_in_order(rows: [Ranked]) -> Bool {
  every later in 0..rows.size {
    (every earlier in 0..later {
      rows[earlier].arrival.sample <= rows[later].arrival.sample
        and rows[earlier].place <= rows[later].place
    })
      and if later == 0 or rows[later].arrival.sample - rows[later - 1].arrival.sample >= 2 {
        rows[later].place == later + 1
      }
  }
}

// The harm to rule out: no station is put ahead of another unless it was clearly earlier.
spec fn is_never_unfair(rows: [Ranked]) -> Bool {
  every a in rows {
    every b in rows {
      if a.place < b.place { a.arrival.sample + 2 <= b.arrival.sample }
    }
  }
}

fn are_tied(a: Arrival, b: Arrival) -> Bool {
  a.sample <= b.sample + 1 and b.sample <= a.sample + 1
}

fn places_of(in_order: [Arrival]) -> List<Int> {
  proved require every later in 0..in_order.size {
    every earlier in 0..later { in_order[earlier].sample <= in_order[later].sample }
  }

  claim result.size == in_order.size and are_fair(result, in_order)

  var places = List<Int>()
  for i, arrival in in_order {
    places.push(if i > 0 and are_tied(in_order[i - 1], arrival) { places[i - 1] } else { i + 1 })
  }

  places
}

// What `places_of` keeps true of the places that it has given out so far.
spec fn are_fair(places: [Int], in_order: [Arrival]) -> Bool {
  every later in 0..places.size {
    places[later] <= later + 1
      and ((later > 0 and are_tied(in_order[later - 1], in_order[later]))
        or places[later] == later + 1)
      and every earlier in 0..later {
        places[earlier] <= places[later]
          and (places[earlier] == places[later]
            or in_order[earlier].sample + 2 <= in_order[later].sample)
      }
  }
}

fn ties_of(arrival: Arrival, arrivals: [Arrival]) -> List<Int> {
  claim every other in arrivals {
    if other.station != arrival.station and are_tied(arrival, other) { result.has(other.station) }
  }

  claim every station in result {
    station != arrival.station
      and any other in arrivals { other.station == station and are_tied(arrival, other) }
  }

  var stations = List<Int>()
  for other in arrivals {
    if other.station != arrival.station and are_tied(arrival, other) {
      stations.push(other.station)
    }
  }

  stations
}

// Each row's station, place and ties, when station 0 has the first sample given, and so on.
fn ranked(samples: [Size]) -> List<(Int, Int, List<Int>)> {
  arrivals = List.filled_by(samples.size, station => Arrival { station, sample: samples[station] })
  rank(arrivals).map(row => (row.arrival.station, row.place, row.tied_with))
}

expect ranked([]) == []
expect ranked([7, 5]) == [(1, 1, []), (0, 2, [])]
expect ranked([9, 5, 6, 9]) == [(1, 1, [2]), (2, 1, [1]), (0, 3, [3]), (3, 3, [0])]
expect ranked([7, 6, 5, 9]) == [(2, 1, [1]), (1, 1, [0, 2]), (0, 1, [1]), (3, 4, [])]
