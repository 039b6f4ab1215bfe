fn bridge(take readings: List<i32>, longest: Size) -> List<Int> {
  station = Station { name: "Ayr", readings }
  List.filled_by(station.readings.size, sample => bridged(station, sample, longest) else 0)
}

test "a short gap gets a straight line, or at an end its one neighbor, and a long gap gets nothing" {
  expect bridge([10, 0, 0, 40, 0, 20, 0, 0, 0, 60], 2) == [10, 20, 30, 40, 30, 20, 0, 0, 0, 60]
  expect bridge([0, 10, 20, 0, 0], 2) == [10, 10, 20, 20, 20]
  expect bridge([10, 0, 30], 0) == [10, 0, 30] and bridge([0], 2) == [0]
}

test "a long gap that only overlaps the stretch is found, from where it began" {
  station = Station { name: "Ayr", readings: [9, 0, 0, 0, 9, 0, 0, 9, 0, 0, 0] }
  expect first_long_gap(station, 3, 10, 2) == 1 and first_long_gap(station, 4, 8, 2) == 8
  expect first_long_gap(station, 4, 7, 2) is none
}
