import ../readings/signals { only_at, pulse, record, ringing, trip }

// A trip leaves the first station at 20.0 s, the second at 20.1 s and the third at 20.5 s.
fn arrivals_with(extra: fn(Int, F64) -> F64) -> List<(Int, Int)> {
  delays = [0.0, 0.1, 0.5]
  recording =
    record(3, 60, (station, time) => trip(time - 20.0 - delays[station]) + extra(station, time))
  time_arrivals(recording, [0, 1, 2], 205, :fall).arrivals.map(it => (it.station, Int(it.sample)))
}

test "an arrival is the first sample outside the band" {
  expect arrivals_with((_, _) => 0.0) == [(0, 201), (1, 202), (2, 206)]
}

test "a drift, or a meter that always reads low, makes no station early" {
  expect arrivals_with((station, time) => -3.0 * time - only_at(station, 2, 15.0))
    == [(0, 201), (1, 202), (2, 206)]
}

test "a stray reading isn't an arrival" {
  expect arrivals_with((station, time) => only_at(station, 2, pulse(time, 19.0, 19.1, -15.0)))
    == [(0, 201), (1, 202), (2, 206)]
}

test "a station whose arrival falls in a gap isn't timed" {
  expect arrivals_with((station, time) => only_at(station, 1, pulse(time, 19.9, 20.6, F64.nan())))
    == [(0, 201), (2, 206)]
}

test "one noisy meter widens the band for every station" {
  // The noise is 2.1 mHz, so the band is a little over 10 mHz, and that takes two samples to leave.
  noisy = arrivals_with((station, time) => only_at(station, 2, 3.0 * ringing(time, 0.5, 0.0)))
  expect noisy[..2] == [(0, 202), (1, 203)]
}

test "a trip two seconds into the readings can still be timed" {
  recording = record(1, 30, (_, time) => -trip(time - 2.0))
  expect time_arrivals(recording, [0], 24, :rise).arrivals == [Arrival { station: 0, sample: 21 }]
}
