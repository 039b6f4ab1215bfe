// A trip that comes after a smaller rise, as the page lists it and as it's downloaded.
import csv
import test_tabs { css }
import ./fixtures {
  download, figures, file_of, findings, heading, listed, page_with, page_with_regions, power,
  warnings,
}
import ./readings/signals { four_and_two, pulse, small_rise, trip, wide_swing }

with test_tabs

test "a trip whose swing first takes most stations up is one fall" {
  set_time_limit(120s)
  tab = page_with(file_of((station, time) => {
    trip(time - 20.0) + wide_swing(station, time - 20.0, period: 1.0)
  }))

  expect listed(tab) == ["Grid-wide fall"] and figures(tab)[1] == "49.691 Hz"
}

test "a trip that begins with a surge is one fall, and no power is quoted from the surge" {
  set_time_limit(120s)
  tab = page_with_regions(
    four_and_two,
    file_of((_, time) => trip(time - 20.3) + pulse(time, 20.1, 20.4, 50.0)),
  )
  expect listed(tab) == ["Grid-wide fall"] and figures(tab)[1] == "49.700 Hz"
  expect heading(tab) == "Grid-wide fall at 12:00:20.3" and power(tab) == "Power lost is withheld"
  expect warnings(tab)[0].starts_with("It began on a brief surge, which may have set the slope")
}

test "the reason for withholding power names the surge or the dip that was found" {
  set_time_limit(120s)
  (way, late, from, height, found) = each(
    (1.0, 0.3, 20.1, 50.0, "surge"),
    (-1.0, 0.3, 20.1, 50.0, "dip"),
    (1.0, 0.0, 20.5, -100.0, "dip"),
  )

  tab = page_with_regions(four_and_two, file_of((_, time) => {
    way * (trip(time - 20.0 - late) + pulse(time, from, from + 0.3, height))
  }))

  note = "The power lost is withheld, as a brief {found} may have set the slope."
  expect warnings(tab).has(note) and findings(tab).get("Notes")?.contains(note) == true
}

test "a trip after a small rise is listed after it, and each has its own figures" {
  set_time_limit(120s)
  way = each(1.0, -1.0)
  tab = page_with_regions(
    four_and_two,
    file_of((_, time) => way * (small_rise(time - 20.0) + trip(time - 30.0))),
  )
  rows = csv.rows(download(tab, "Findings for every disturbance"), ',')[1..]
    .map(row => [row[1], row[2], row[4], row[6], row[19]].join(" "))
  expect rows
    == if way > 0.0 {
      [
        "12:00:20.300 Grid-wide rise 15.0 50.030 180",
        "12:00:30.000 Grid-wide fall -61.0 49.717 730",
      ]
    } else {
      [
        "12:00:20.300 Grid-wide fall -15.0 49.970 180",
        "12:00:30.000 Grid-wide rise 61.0 50.283 730",
      ]
    }

  if way < 0.0 { return }

  // The page opens on the trip.
  expect heading(tab) == "Grid-wide fall at 12:00:30.0" and warnings(tab) == []
  expect figures(tab)[..2] == ["−61.0 mHz/s", "49.717 Hz"]
  expect power(tab) == "About 730 MW of generation lost"

  // The trip isn't the rise's recovery.
  tab.click("Previous disturbance")
  expect figures(tab) == ["+15.0 mHz/s", "50.030 Hz", "Not yet", "Not yet"]
  expect tab.texts(css(".entry .size")) == ["+29 mHz", "−306 mHz"]
}
