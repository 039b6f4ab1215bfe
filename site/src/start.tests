// Where a trip's figures count from, when the stations' arrivals can't say.
import test_tabs { BrowserTab, css }
import ./fixtures { figures, file_of, findings, heading, listed, power, warnings, with_regions }
import ./readings/signals { curved_trip, trip, wide_swing }

with test_tabs

fn expect_the_curved_trip(tab: BrowserTab) {
  expect heading(tab) == "Grid-wide fall at 12:01:00.0"
  expect figures(tab)[0] == "−81.7 mHz/s" and figures(tab)[3] == "24.5 s"
  expect power(tab) == "About 980 MW of generation lost" and tab.is_visible("−184 mHz, after 5.0 s")
  expect warnings(tab) == []
}

fn trip_in_file_from(first_row: Size) -> BrowserTab {
  lines = file_of((_, time) => curved_trip(time - 60.0)).lines()
  with_regions((lines[..1] + lines[1 + first_row..]).join("\n"))
}

test "a trip that comes while the stations are swinging has the figures that it has by itself" {
  set_time_limit(120s)
  begins = each(48.0, 40.0)
  tab = with_regions(file_of((station, time) => {
    curved_trip(time - 60.0) + wide_swing(station, time - begins)
  }))

  expect listed(tab) == ["Regional disturbance", "Grid-wide fall"]
  tab.click("Go to disturbance 2")
  expect_the_curved_trip(tab)
  expect tab.texts(css(".delay"))[0] == "0.0 s"
}

test "so has a trip in a file that begins just before it" {
  set_time_limit(120s)
  expect_the_curved_trip(trip_in_file_from(593))
}

test "if the file begins after the trip did, the page and the Notes say that the start may be late" {
  set_time_limit(120s)
  tab = trip_in_file_from(605)

  // It's first seen as a jump at 63.5 s, and is 106 mHz down at 61.4 s and 172 at 63.4 s.
  note =
    "The start may be late, as the frequency had already fallen by 66 mHz in the 2 s before it."
  expect warnings(tab).has(note) and findings(tab).get("Notes")?.contains(note) == true
}

test "a trip that sets the stations swinging has no warning about its start" {
  set_time_limit(120s)
  tab = with_regions(
    file_of((station, time) => trip(time - 20.0) + wide_swing(station, time - 20.0))
  )
  expect heading(tab) == "Grid-wide fall at 12:00:20.0" and warnings(tab) == []
}
