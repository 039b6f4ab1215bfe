import ../readings/signals { hiss, only_at, record, trip }

fn threshold_for(offset: fn(Int, F64) -> F64) -> Int {
  threshold_above(noise_jump(record(3, 100, offset)))
}

test "the threshold rises with the noise, and not with a trip or one bad meter" {
  expect threshold_for((station, time) => trip(time - 10.0) + hiss(station, time)) == 20_000
  expect threshold_for((station, time) => 4.0 * hiss(station, time)) == 40_000
  expect threshold_for((station, time) => 99.0 * hiss(station, time)) == 160_000
  expect threshold_for((station, time) => only_at(station, 0, 99.0 * hiss(station, time))) == 20_000
}

expect noise_jump(record(0, 0, (_, _) => 0.0)) == 0
