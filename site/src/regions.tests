// What the page and the findings say of the northern trip, with its regions.
import csv
import test_tabs { BrowserTab, css }
import ./fixtures {
  csv_of, download, expect_the_true_figures, figures, findings, northern, northern_file, open_file,
  open_regions, page_with, page_with_regions, power, set_fields, warnings,
}
import ./readings/signals { kick, northern_trip, only_at, pulse, ringing, three_and_one, trip }

with test_tabs

fn page_plus(extra: fn(Int, F64) -> F64) -> BrowserTab {
  page_with_regions(three_and_one, csv_of(northern(extra)))
}

fn expect_told(tab: BrowserTab, sentence: Str) {
  expect warnings(tab).has(sentence)
  expect findings(tab).get("Notes")?.contains(sentence) == true
}

fn expect_withheld(tab: BrowserTab, why: Str) {
  expect power(tab) == "Power lost is withheld" and findings(tab).get("Power lost (MW)") == ""
  expect_told(tab, "The power lost is withheld, as {why}.")
}

fn table_of(tab: BrowserTab) -> List<Text> {
  tab.texts(css(".region-table td")).chunks(4).list().map(cells => cells.join("|"))
}

const north_row: Text = "North Lowest|−87.8 mHz/s|49.672 Hz|5.6 s"
const both_rows: List<Text> = [north_row, "South|−46.1 mHz/s|49.695 Hz|6.8 s"]

const no_south =
  "South is missing, as it has no station in the common frequency, so the figures are without it."

test "each region has its slope and its lowest point, however many of its stations are open" {
  set_time_limit(120s)
  tab = page_with_regions(three_and_one, northern_file(each<List<Int>>([0, 1, 2, 3], [1, 3])))
  expect table_of(tab) == both_rows and warnings(tab) == []
}

test "a station that's moved counts in its new region" {
  tab = page_with_regions(three_and_one, northern_file())
  set_fields(tab, [("Region of Crewe", "South")])
  expect table_of(tab).map(row => row.cut_last('|').0)
    == ["North Lowest|−90.1 mHz/s|49.670 Hz", "South|−64.6 mHz/s|49.698 Hz"]
}

fn upside_down_at_sixty() -> Text {
  csv_of(northern((station, time) => 10_000.0 - 2.0 * northern_trip(station, time)))
}

test "in a rise the highest region is marked, and the slopes follow the window" {
  tab = page_with_regions(three_and_one, upside_down_at_sixty())
  expect figures(tab)[0] == "+60.0 mHz/s" and power(tab) == "About 600 MW of load lost"
  expect table_of(tab)
    == ["North Highest|+87.8 mHz/s|60.328 Hz|5.6 s", "South|+46.1 mHz/s|60.305 Hz|6.8 s"]
  tab.type("Slope window", "2 s")
  expect power(tab) == "About 600 MW of load lost"
  expect table_of(tab)
    == ["North Highest|+19.4 mHz/s|60.328 Hz|5.6 s", "South|+80.3 mHz/s|60.305 Hz|6.8 s"]
}

test "regions that tie as shown are all marked" {
  set_time_limit(120s)
  (south, marked) = each((0.4, 2), (-0.4, 2), (0.6, 1))
  tab = page_plus((station, time) => {
    trip(time - 20.0) - northern_trip(station, time) + only_at(station, 3, south)
  })

  expect tab.count(css(".region-table .badge")) == marked
  expect table_of(tab)[0] == "North Lowest|−60.0 mHz/s|49.700 Hz|5.0 s"
}

test "a figure that a region lacks the readings for is blank, and the other one stands" {
  set_time_limit(120s)
  (blank, from, to, rows) = each<(List<Int>, F64, F64, List<Text>)>(
    ([3], 20.5, 20.9, [north_row, "South||49.695 Hz|6.8 s"]),
    ([3], 23.0, 40.0, [north_row, "South|−46.1 mHz/s||"]),
    ([0, 1, 2], 26.5, 27.5, both_rows),
  )

  expect rows == table_of(page_plus((station, time) => {
    if blank.has(station) { pulse(time, from, to, F64.nan()) } else { 0.0 }
  }))
}

test "a region with no open station is missing, and the figures are the other's" {
  tab = page_with_regions(three_and_one, northern_file([0, 1, 2]))
  expect figures(tab)[..2] == ["−87.8 mHz/s", "49.672 Hz"]
  expect table_of(tab) == [north_row, "South|||"]
  expect_told(tab, no_south)
  expect_withheld(tab, "South is missing in the slope's window")
}

test "a region whose one station is left out is missing" {
  tab = page_plus((station, time) => only_at(station, 3, pulse(time, 40.0, 41.1, -900.0)))
  expect tab.has_text(css(".left-out"), "leaves out Deal, which jumped by itself at 12:00:40.0")
  expect table_of(tab) == [north_row, "South|||"]
  expect_told(tab, no_south)
  expect_withheld(tab, "South is missing in the slope's window")
}

test "a region that's blank for a second is warned of, and the figures stand" {
  tab = page_plus((station, time) => only_at(station, 3, pulse(time, 45.0, 46.1, F64.nan())))
  expect_the_true_figures(tab)
  expect table_of(tab) == both_rows
  expect_told(
    tab,
    "South is missing for a time from 12:00:45.0, which may have moved its figures and the common ones.",
  )
}

test "a kick is told of, and makes no region missing" {
  tab = page_plus((station, time) => kick(station, time, 30.0, 30.1))
  expect warnings(tab) == ["A kick at 12:00:30.0 was passed over."] and table_of(tab) == both_rows
  expect_the_true_figures(tab)
}

test "with a kick in the slope's window, the power is given but may be off" {
  tab = page_plus((station, time) => kick(station, time, 20.5, 20.6))
  expect power(tab) == "About 720 MW of generation lost"
  expect_told(tab, "With a kick in the slope's window, the power lost may be off too.")
}

test "power is withheld if a dip turns the slope against the fall" {
  tab = page_plus((_, time) => pulse(time, 20.1, 20.4, -100.0))
  expect figures(tab)[0] == "+21.8 mHz/s"
  expect_withheld(tab, "a brief dip may have set the slope, and the slope goes against the fall")
}

test "power follows the window, and is withheld only while that lacks a region" {
  tab = page_plus((station, time) => only_at(station, 3, pulse(time, 21.2, 21.5, F64.nan())))
  expect power(tab) == "About 720 MW of generation lost"
  tab.type("Slope window", "2 s")
  expect_withheld(tab, "South is missing in the slope's window")
}

fn sides(tab: BrowserTab) -> List<Text> { tab.texts(css(".sides")) }

test "a region is named for its stations when they're all on one side, and the bars are by station" {
  set_time_limit(120s)
  tab = page_with(northern_file())
  expect sides(tab) == ["Ayr and Bude swing against Deal. Crewe takes little part."]
  open_regions(tab)
  expect sides(tab) == ["North swings against South."]
  expect tab.has_text(css(".mode h3"), "Every 2.50 s")
  expect tab.texts(css(".mode .badge")) == ["Dies out too slowly"]
  expect tab.texts(css(".parts .station-name")) == ["Ayr", "Bude", "Crewe", "Deal"]
  heights = tab.texts(css(".parts .height")).map(it => it.replace("±", "").cut(' ').0.to_float())
  expect heights.filter_map(it => it?.round()) == [48.0, 41.0, 34.0, 20.0]
  set_fields(tab, [("Region of Crewe", "South")])
  expect sides(tab) == ["North and Crewe swing against Deal."]
  expect findings(tab).get("Sides") == "North and Crewe swing against Deal."
}

test "a station that's out of the fit doesn't keep its region from being named" {
  tab = page_plus((station, time) => only_at(station, 0, pulse(time, 30.0, 35.0, F64.nan())))
  expect sides(tab) == ["North swings against South."]
}

test "a region that takes little part is named too" {
  tab = page_with(csv_of(northern((station, time) => {
    swing = [40.0, 1.0, -1.0, -40.0][station] * ringing(time - 20.0, 2.5, 0.03)
    trip(time - 20.0) - northern_trip(station, time) + swing
  })))

  open_regions(tab, "station,region,inertia\nAyr,North,9\nBude,Mid,5\nCrewe,Mid,5\nDeal,South,9")
  expect sides(tab) == ["North swings against South. Mid takes little part."]
}

// The findings' rows, from the column after the sides.
fn last_columns(tab: BrowserTab) -> List<Text> {
  csv.rows(download(tab, "Findings for every disturbance"), ',').map(row => row[18..].join("|"))
}

test "the findings have the inertia, the power and each region's figures before the notes" {
  set_time_limit(120s)
  tab = page_plus((station, time) => only_at(station, 2, pulse(time, 130.0, 130.1, -60.0)))
  rows = last_columns(tab)
  expect rows[0]
    == "Inertia (GW s)|Power lost (MW)|North slope (mHz/s)|North extreme (Hz)|"
      + "South slope (mHz/s)|South extreme (Hz)|Notes"
  expect rows[1] == "300|720|-87.8|49.672|-46.1|49.695|"
  expect rows[2].starts_with("||||||Only Crewe moved") and rows.size == 3

  open_file(tab, "north.csv", northern_file([0, 1, 2]))
  expect last_columns(tab)[1].starts_with("300||-87.8|49.672|||")
  open_file(tab, "rise.csv", upside_down_at_sixty())
  tab.type("Slope window", "2 s")
  expect last_columns(tab)[1] == "300|600|19.4|60.328|80.3|60.305|"
  open_file(tab, "dover.csv", northern_file().replace("Deal", "Dover"))
  expect last_columns(tab) == ["Notes", ""]
}
