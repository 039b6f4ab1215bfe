import ./roster { Region }
import ./signals { record, three_and_one }

fn refusal_of(text: Str) -> Text {
  _ = read_roster("r.csv", text) catch refusal { return refusal.message }
  "taken"
}

test "a bad row is refused with its line" {
  bad_inertia = "line 5: South's inertia has to be a plain number from 0.1 to 10000, and it's"
  (sound, bad, problem) = each(
    ("Crewe,", " ayr ,", "line 4: ayr is given twice"),
    (
      "Bude,North,100",
      "Bude,north,150",
      "line 3: North already has an inertia of 100, so it can't have 150",
    ),
    ("Bude,", " ,", "line 3: the station's name is blank"),
    ("South", "\u{a0}", "line 5: the region's name is blank"),
    ("200", "0", "{bad_inertia} \"0\""),
    ("200", "0.099", "{bad_inertia} \"0.099\""),
    ("200", "10000.1", "{bad_inertia} \"10000.1\""),
    ("200", "high", "{bad_inertia} \"high\""),
    ("200", "NaN", "{bad_inertia} \"NaN\""),
    ("200", "", "{bad_inertia} \"\""),
    ("200", "\"1,200\"", "{bad_inertia} \"1,200\""),
    ("200", "1,200", "line 5: it has 4 cells, and the heading has 3"),
  )

  expect refusal_of(three_and_one.replace(sound, bad)) == "r.csv, {problem}."
}

test "a file with no heading, no stations or a broken quote is refused" {
  expect refusal_of(each("", "Ayr,North,100\n", "time,Ayr,Bude\n0,50,50\n"))
    == "r.csv has to begin with the heading \"station,region,inertia\"."
  expect refusal_of("station,region,inertia\n,,\n") == "r.csv has no stations."
  expect refusal_of("station,region,inertia\n\"Ayr").starts_with("r.csv can't be read as CSV")
}

test "a spreadsheet's file is read, with inertias at both limits and names in any capitals" {
  text = "\u{feff}Station; Region ;Inertia\r\nBUDE;North;0.1\r\n;;\r\nEly;East;1e4\r\nAyr;north; 0.10\r\n"
  expect read_roster("r.csv", text).regions_of(record(2, 1, (_, _) => 0.0)) == [
    Region { name: "North", inertia: 0.1, stations: [0, 1] },
    Region { name: "East", inertia: 10_000.0, stations: [] },
  ]
}

test "there are no regions to measure by while an open station has none" {
  (given, six) = (read_roster("r.csv", three_and_one), record(6, 1, (_, _) => 0.0))
  expect given.regions_of(six).is_empty() and given.unplaced(six) == [4, 5]
}

test "whatever the names, the regions that are written are read back" (
  station: Text,
  region: Text,
  tenths: u16,
) {
  var given = Roster()
  odd = each("", "=", "-", "'+", "a;b;", "\"")
  inertia = "{(F64(tenths) + 1.0) / 7.0}"
  given.add(Entry.read("{odd}{station}.", "{odd}{region}.", inertia))
  expect read_roster("r.csv", roster_csv(given)).entries == given.entries
}
