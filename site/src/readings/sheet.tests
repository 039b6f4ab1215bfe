fn seconds_of(first: Str, second: Str) -> List<F64> {
  read_sheet("a.csv", "time,Ayr\n{first},50\n{second},50\n").seconds
}

fn refusal(text: Str) -> Text {
  _ = read_sheet("a.csv", text) catch problem { return problem.message }
  "It was accepted."
}

test "stations, readings and missed readings are read" {
  sheet = read_sheet(
    "a.csv",
    "time, Ayr ,\"Bude, West\"\r\n0.0,50.001,\r\n\r\n0.1,NaN, 49.9876\r\n0.2,0,50\r\n,,\r\n",
  )
  expect sheet.stations == [
    Station { name: "Ayr", readings: [50_001_000, missed, missed] },
    Station { name: "Bude, West", readings: [missed, 49_987_600, 50_000_000] },
  ]
  expect sheet.seconds == [0.0, 0.1, 0.2] and sheet.lines == [2, 4, 5] and sheet.notes.is_empty()
}

test "semicolons and decimal commas are read" {
  sheet = read_sheet("a.csv", "Zeit;Ayr;Bude\n0,0;50,01;50,02\n0,1;49,99;49,98\n")
  expect sheet.seconds == [0.0, 0.1] and sheet.stations[1].readings == [50_020_000, 49_980_000]
}

test "times may be dates, times of day or Unix times" {
  unix = [1_799_496_000.5, 1_799_496_001.0]
  expect seconds_of("2027-01-09 12:00:00.5", "2027-01-09T13:00:01+01:00") == unix
  expect seconds_of("1799496000.5", "1799496001000") == unix
  expect seconds_of("23:59:59.5", "0:00:00") == [86_399.5, 86_400.0]
}

test "a file for one station is named for it, unless its column is" {
  expect read_sheet("Ayr.v2.csv", "t,Frequency\n0,50\n1,50").stations[0].name == "Ayr.v2"
  expect read_sheet("export.csv", "t,Bude\n0,50\n1,50").stations[0].name == "Bude"
}

test "other columns and stray cells are left out, and the analyst is told" {
  sheet = read_sheet("a.csv", "t,Ayr,kV\n0,50,400\n1,9999,401\n2,50,55\n")
  expect sheet.stations == [Station { name: "Ayr", readings: [50_000_000, missed, 50_000_000] }]
  expect sheet.notes == [
    "Ayr has 1 cell with no frequency from 40 to 70 Hz, taken as missed.",
    "kV doesn't hold frequencies, so it's left out.",
  ]
}

type Hundredths = Int where 3900 <= it <= 7100

// A cell that's none is blank.
fn expect_kept_just_if_near(cells: [Hundredths?]) {
  rows = cells.map(cell => "0,50,{cell.map(it => (F64(it) / 100.0).to_fixed(2)) else ""}\n")
  sheet = read_sheet("a.csv", "t,Ayr,Other\n{rows.join("")}0,50,\n0,50,\n")
  readings = cells.filter_map(it => it)
  is_kept = 2 * readings.count(it => it is 4700..=5300 | 5700..=6300) > readings.size
  expect sheet.notes.has("Other doesn't hold frequencies, so it's left out.") == not is_kept
  expect sheet.stations.size == if is_kept { 2 } else { 1 }
  if not is_kept { return }
  expect sheet.stations[1].readings.filter(it => it != missed).map(it => Int(it) / 10_000)
    == readings.filter(it => it is 4000..=7000).map(it => Int(it))
}

test "a column is a station just if most of its readings are within 3 Hz of 50 or 60" (
  usual: Hundredths,
  others: List<Hundredths?>,
) {
  expect_kept_just_if_near(List<Hundredths?>.filled(each(0, others.size), usual) + others)
}

test "3 Hz off is near enough, and half of the readings aren't most" {
  edge = each<Hundredths>(4699, 4700, 5300, 5301, 5699, 5700, 6300, 6301)
  expect_kept_just_if_near([edge, none, 5000, each<Hundredths?>(none, 4000, 7100)])
}

test "a file that can't be used is refused with the reason" {
  expect refusal("") == "a.csv is empty."
  expect refusal("t,Ayr\n0,50\n") == "a.csv has fewer than two rows of readings."
  expect refusal("0,50\n1,50\n")
    == "a.csv has to begin with a heading, such as \"time,North,South\"."
  expect refusal("t,Ayr,AYR\n0,50,50\n") == "a.csv has two columns called AYR."
  expect refusal("t,Ayr\n0,50\n1,50,50\n")
    == "a.csv, line 3: it has 3 cells, and the heading has 2."
  expect refusal("t,Ayr\n0,50\n25:00:00,50\n")
    .starts_with("a.csv, line 3: \"25:00:00\" isn't a time")
  expect refusal("t,Ayr\n0,-12\n1,3\n")
    == "a.csv has no column of frequencies in hertz, such as 49.987."
  expect refusal("t,Ayr\n0,\"50\n").starts_with("a.csv can't be read as CSV: ")
}

test "no text makes the reader panic" (cell: Text, other: Text) {
  _ = refusal("t,{other}\n0,50\n{cell},{other}\n")
}
