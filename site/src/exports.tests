import csv
import test_tabs { css }
import time
import ./analysis/studies { studies_of }
import ./fixtures { open_file, page_with, trip_file }
import ./readings/signals { record, ringing, trip }

fn findings_of(recording: Recording) -> List<List<Text>> {
  all = studies_of(recording)
  (found, studies) = (all.map(it => it.disturbance), Map.of(all, it => (it.disturbance.id, it)))
  csv.rows(findings_csv(recording, found, studies, 20_000, 10), ',')
}

test "the findings have a row for each swing, and no figure for a decay that's withheld"
    with test_tabs {
  (damping, decay) = each((0.0325, "3.2,3.2,3.3,Dies out too slowly"), (0.2, ",,,Decay not quoted"))
  tab = page_with(trip_file(damping: damping))
  tab.click("Download")
  tab.click("Findings for every disturbance")
  rows = csv.rows(tab.downloads()[0].text(), ',').map(row => row.join(","))
  expect rows[0].starts_with("Number,Time,Kind,Seen at,Initial slope (mHz/s),") and rows.size == 3
  expect rows[0].ends_with(",Sides,Notes")
  expect rows[1]
    == "1,12:00:20.000,Grid-wide fall,4 of 4 stations,-60.0,1.00,49.700,5.0,yes,35.0,59.0,"
      + "Ayr, Bude, Crewe and Deal (tied),2.50,{decay},Ayr and Bude swing against Crewe and Deal.,"
  expect rows[2]
    == "2,12:02:10.000,Jump at one station,Crewe only,,,,,,,,,,,,,,,"
      + "Only Crewe moved by 20 mHz or more in 2 s. It may be the meter or something close by, so it isn't called grid-wide. "
      + "The common frequency leaves out Crewe, to show what the rest did."
}

test "the first arrival is one station, or all that share first place, and no others" {
  (delays, expected) = each(
    ([0.2, 0.0, 0.2, 0.5], "Bude"),
    ([0.3, 0.1, 0.0, 0.3], "Crewe and Bude (tied)"),
    ([0.2, 0.4, 0.1, 0.0], "Deal, Crewe and Ayr (tied)"),
  )

  recording = record(4, 30, (station, seconds) => trip(seconds - 20.0 - delays[station]))
  rows = findings_of(recording)
  expect rows[0][11] == "First arrival" and rows[1][11] == expected
}

test "each of two swings has a row, with its own period and its own decay or none" {
  rows = findings_of(record(4, 80, (station, seconds) => {
    trip(seconds - 20.0)
      + [40.0, 40.0, -40.0, -40.0][station] * ringing(seconds - 22.0, 4.0, 0.2)
      + [10.0, -10.0, 0.0, 0.0][station] * ringing(seconds - 22.0, 1.0, 0.0205)
  }))

  expect rows.map(row => row[12..17].join(",")) == [
    "Swing period (s),Damping ratio (%),Damping from (%),Damping to (%),Decay",
    "4.00,,,,Decay not quoted",
    "1.00,2.0,2.0,2.1,Dies out too slowly",
  ]
}

test "a disturbance's readings can be opened again, and give the same findings" with test_tabs {
  tab = page_with(trip_file())
  findings = css(".heading h2, .figure, .mode header, .place")
  before = tab.texts(findings)
  tab.click("Download")
  tab.click("Readings round this disturbance")
  open_file(tab, "again.csv", tab.downloads()[0].text())
  expect tab.texts(css(".masthead strong")) == ["again.csv"]
  expect tab.texts(findings) == before and before.size == 10
}

test "a timestamp's date moves on at midnight" {
  recording = Recording {
    stations: [],
    sample_count: 0,
    rate: 30,
    date: time.Date.of(2027, 1, 31),
    start_ms: 86_399_000,
  }

  expect timestamp(recording, 31) == "2027-02-01 00:00:00.033"
}
