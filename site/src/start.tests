// Where a trip's figures count from, when the stations' arrivals can't say.
import test_tabs { BrowserTab, css }
import ./fixtures {
  figures, file_of, findings, heading, listed, page_with, page_with_regions, power, warnings,
}
import ./readings/signals { curved_trip, drift, four_and_two, ringing, trip, wide_swing }

with test_tabs

fn expect_the_curved_trip(tab: BrowserTab) {
  expect heading(tab) == "Grid-wide fall at 12:01:00.0"
  expect figures(tab)[0] == "−81.7 mHz/s" and figures(tab)[3] == "24.5 s"
  expect power(tab) == "About 980 MW of generation lost" and tab.is_visible("−184 mHz, after 5.0 s")
  expect warnings(tab) == []
}

fn trip_in_file_from(first_row: Size) -> BrowserTab {
  lines = file_of((_, time) => curved_trip(time - 60.0)).lines()
  page_with_regions(four_and_two, (lines[..1] + lines[1 + first_row..]).join("\n"))
}

test "a trip that comes while the stations are swinging has the figures that it has by itself" {
  set_time_limit(120s)
  begins = each(48.0, 40.0)
  tab = page_with_regions(four_and_two, file_of((station, time) => {
    curved_trip(time - 60.0) + wide_swing(station, time - begins)
  }))

  expect listed(tab) == ["Regional disturbance", "Grid-wide fall"]
  tab.click("Go to disturbance 2")
  expect_the_curved_trip(tab)
  expect tab.texts(css(".delay"))[0] == "0.0 s"
}

test "so has a trip in a file that begins just before it" {
  set_time_limit(120s)
  expect_the_curved_trip(trip_in_file_from(593))
}

test "if the file begins after the trip did, the page and the Notes say that the start may be late" {
  set_time_limit(120s)
  tab = trip_in_file_from(605)

  // It's first seen as a jump at 63.5 s, and is 106 mHz down at 61.4 s and 172 at 63.4 s.
  note =
    "The start may be late, as the frequency had already fallen by 66 mHz in the 2 s before it."
  expect warnings(tab).has(note) and findings(tab).get("Notes")?.contains(note) == true
}

test "a trip that sets the stations swinging has no warning about its start" {
  set_time_limit(120s)
  tab = page_with_regions(
    four_and_two,
    file_of((station, time) => trip(time - 20.0) + wide_swing(station, time - 20.0)),
  )
  expect heading(tab) == "Grid-wide fall at 12:00:20.0" and warnings(tab) == []
  expect figures(tab)[0] == "−60.0 mHz/s" and power(tab) == "About 720 MW of generation lost"
}

fn drifting_trip(time: F64) -> F64 { drift(time - 20.0) + trip(time - 20.0) }

fn expect_the_drifting_trip(tab: BrowserTab, start: Str = "12:00:20.0") {
  expect listed(tab) == ["Grid-wide fall"] and heading(tab) == "Grid-wide fall at {start}"
  expect figures(tab)[..2] == ["−60.0 mHz/s", "49.690 Hz"] and figures(tab)[3] == "59.3 s"
  expect tab.screen().contains("mHz, after 5.0 s") and warnings(tab) == []
}

test "a trip counts from its break, and not from the drift before it" {
  set_time_limit(120s)
  (rate, start) = each((10, "12:00:20.0"), (50, "12:00:20.00"))
  tab = page_with_regions(four_and_two, file_of((_, time) => drifting_trip(time), rate: rate))
  expect_the_drifting_trip(tab, start: start)
  expect power(tab) == "About 720 MW of generation lost"
}

test "so does a rise" {
  set_time_limit(120s)
  tab = page_with_regions(four_and_two, file_of((_, time) => -drifting_trip(time)))
  expect heading(tab) == "Grid-wide rise at 12:00:20.0" and warnings(tab) == []
  expect figures(tab)[..2] == ["+60.0 mHz/s", "50.310 Hz"]
  expect power(tab) == "About 720 MW of load lost"
}

test "so does a trip after a drift of just half the threshold in 2 s" {
  set_time_limit(120s)
  tab = page_with_regions(four_and_two, file_of((_, time) => {
    drift(time - 20.0, pace: 5.0, seconds: 2.4) + trip(time - 20.0)
  }))

  expect heading(tab) == "Grid-wide fall at 12:00:20.0" and warnings(tab) == []
  expect figures(tab)[..2] == ["−60.0 mHz/s", "49.688 Hz"]
  expect power(tab) == "About 720 MW of generation lost"
}

test "so does a trip after a drift, amid a small swing that cancels" {
  set_time_limit(120s)
  tab = page_with_regions(four_and_two, file_of((station, time) => {
    drifting_trip(time) + 0.15 * wide_swing(station, time, fading: 0.0)
  }))

  expect_the_drifting_trip(tab)
  expect power(tab) == "About 720 MW of generation lost"
}

test "it's the same without regions, if the swing cancels in a plain average" {
  set_time_limit(120s)
  expect_the_drifting_trip(page_with(file_of((station, time) => {
    drifting_trip(time) + ringing(time, 3.0, 0.0) * if station < 3 { 6.0 } else { -6.0 }
  })))
}

test "a trip after a drift counts from its break amid a wide swing, which is still listed" {
  set_time_limit(120s)
  tab = page_with_regions(four_and_two, file_of((station, time) => {
    wide_swing(station, time - 8.0) + drift(time - 20.0) + curved_trip(time - 20.0)
  }))

  expect listed(tab) == ["Regional disturbance", "Grid-wide fall"]
  expect heading(tab) == "Grid-wide fall at 12:00:20.0" and warnings(tab) == []
  expect figures(tab)[..2] == ["−81.7 mHz/s", "49.806 Hz"] and figures(tab)[3] == "25.0 s"
  expect power(tab) == "About 980 MW of generation lost"
}

test "a trip that spreads counts from its first arrival" {
  set_time_limit(120s)
  tab = page_with_regions(
    four_and_two,
    file_of((station, time) => trip(time - 20.0 - 0.1 * F64(station))),
  )
  expect heading(tab) == "Grid-wide fall at 12:00:20.0" and warnings(tab) == []
  expect figures(tab)[0] == "−40.7 mHz/s" and tab.texts(css(".arrivals .station-name"))[0] == "Ayr"
}

test "so does a slow trip" {
  set_time_limit(120s)
  tab = page_with_regions(four_and_two, file_of((_, time) => {
    min(max(-12.0 * (time - 20.0), 5.0 * (time - 40.0) - 240.0), 0.0)
  }))

  expect heading(tab) == "Grid-wide fall at 12:00:20.4" and warnings(tab) == []
  expect figures(tab)[0] == "−12.0 mHz/s"
}

test "the first of a trip that gathers pace isn't taken for a drift" {
  set_time_limit(120s)
  tab = page_with_regions(four_and_two, file_of((station, time) => {
    wide_swing(station, time - 8.0) - 20.0 * (time - 20.0).clamp(0.0, 3.0).powi(2)
  }))

  expect heading(tab) == "Grid-wide fall at 12:00:20.4" and warnings(tab) == []
  expect figures(tab)[0] == "−36.0 mHz/s"
}

const drift_note = "A drift may have set the arrivals, so a station may only be first by chance."

test "the page and the Notes say when a drift may have set the arrivals" {
  set_time_limit(120s)
  pace = each(3.0, 0.0)
  tab = page_with_regions(
    four_and_two,
    file_of((_, time) => drift(time - 20.0, pace: pace) + trip(time - 20.0)),
  )
  expect tab.texts(css(".arrivals .footnote")).has(drift_note) == (pace > 0.0)
  expect findings(tab).get("Notes")?.contains(drift_note) == (pace > 0.0)
}

const early_note =
  "The start may be early, and the slope and power too small, as the fall only got going later."

fn slow_then_steep(pace: F64) -> BrowserTab {
  page_with_regions(
    four_and_two,
    file_of((_, time) => drift(time - 22.0, pace: pace, seconds: 2.0) + trip(time - 22.0)),
  )
}

test "a fall that only gets going later is warned of, whichever slope window is chosen" {
  set_time_limit(120s)
  tab = slow_then_steep(19.0)
  expect heading(tab) == "Grid-wide fall at 12:00:20.2" and figures(tab)[0] == "−19.0 mHz/s"
  expect power(tab) == "About 230 MW of generation lost"
  for window in ["1 s", "0.5 s", "2 s"] {
    tab.type("Slope window", window)
    expect warnings(tab) == [early_note]
      and findings(tab).get("Notes")?.contains(early_note) == true
  }
}

test "one whose first second is over a third of its steepest isn't" {
  set_time_limit(120s)
  tab = slow_then_steep(21.0)
  expect figures(tab)[0] == "−21.0 mHz/s" and power(tab) == "About 250 MW of generation lost"
  expect warnings(tab) == []
}

test "a start that's set by a swing that doesn't cancel is warned of" {
  set_time_limit(120s)
  tab = page_with(
    file_of((station, time) => trip(time - 20.0) - 0.5 * wide_swing(station, time - 18.0))
  )
  note = "The start may be early, and the slope too small, as the fall only got going later."
  expect heading(tab) == "Grid-wide fall at 12:00:18.1" and warnings(tab).has(note)
  expect findings(tab).get("Notes")?.contains(note) == true
}
