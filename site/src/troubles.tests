// Trips with several troubles at once. Each has all of its warnings, in their order.
import test_tabs { BrowserTab, css }
import ./fixtures {
  figures, file_of, findings, heading, listed, page_with_regions, power, warnings,
}
import ./readings/signals { drift, four_and_two, only_at, pulse, small_rise, trip }

with test_tabs

// These are all that show under the figures, and the Notes in the findings' `row` begin with them.
fn expect_warned(tab: BrowserTab, expected: [Text], row: Size = 0) {
  expect warnings(tab) == expected
  expect findings(tab, row: row).get("Notes")?.starts_with(expected.join(" ")) == true
}

test "a rise on a 60 Hz grid has the words for a rise throughout" {
  set_time_limit(120s)
  tab = page_with_regions(
    four_and_two,
    file_of((_, time) => 9880.0 + 6.0 * min(time, 20.0) - trip(time - 20.0)),
  )
  expect heading(tab) == "Grid-wide rise at 12:00:20.0"
  expect figures(tab)[..2] == ["+60.0 mHz/s", "60.300 Hz"]
  expect power(tab) == "About 600 MW of load lost"
  expect tab.texts(css(".figures dt"))[1] == "Highest point"
  expect tab.texts(css(".mark"))[0] == "Highest 60.300 Hz"
  expect tab.texts(css(".region-table h2")) == ["How high each region went"]
  expect_warned(tab, [
    "The start may be late, as the frequency had already risen by 12 mHz in the 2 s before it.",
  ])
}

test "a trip that begins on a surge and has a dip is warned of for both" {
  set_time_limit(120s)
  tab = page_with_regions(four_and_two, file_of((_, time) => {
    pulse(time, 20.1, 20.4, 50.0) + trip(time - 20.3) + pulse(time, 20.8, 21.1, -100.0)
  }))

  expect heading(tab) == "Grid-wide fall at 12:00:20.3" and figures(tab)[0] == "−110.0 mHz/s"
  expect_warned(tab, [
    "A brief dip may have set the slope.",
    "It began on a brief surge, which may have set the slope and moved the other figures.",
    "The power lost is withheld, as a brief surge may have set the slope, and a brief dip may have set the slope.",
  ])
}

// It's slow to get going, and then has a kick, a gap at Bude and a jump of Crewe's own.
fn troubled_trip(station: Int, time: F64) -> F64 {
  drift(time - 22.0, pace: 19.0, seconds: 2.0)
    + trip(time - 22.0)
    + pulse(time, 35.0, 35.1, -200.0)
    + only_at(station, 1, pulse(time, 30.0, 31.1, F64.nan()))
    + only_at(station, 2, pulse(time, 50.0, 150.0, -300.0))
}

test "a trip's figures, times and warnings don't depend on how much of the file comes before it" {
  set_time_limit(120s)
  (first_row, later, minute) = each((0, 0, "12:00"), (150, 0, "12:00"), (0, 600, "12:10"))
  lines = file_of(
    (station, time) => troubled_trip(station, time - F64(later)),
    seconds: 150 + later,
  ).lines()
  tab = page_with_regions(four_and_two, (lines[..1] + lines[1 + first_row..]).join("\n"))
  expect listed(tab) == ["Grid-wide fall"] and heading(tab) == "Grid-wide fall at {minute}:20.2"
  expect figures(tab)[..2] == ["−19.0 mHz/s", "49.662 Hz"]
  expect tab.has_text(css(".figures"), "after 6.8 s")
  expect power(tab) == "About 230 MW of generation lost"
  expect tab.texts(css(".left-out"))
    == ["The common frequency leaves out Crewe, which jumped by itself at {minute}:50.0."]
  expect_warned(tab, [
    "A kick at {minute}:35.0 was passed over.",
    "The start may be early, and the slope and power too small, as the fall only got going later.",
    "Bude has a gap in its readings from {minute}:30.0, which may have moved the lowest point.",
  ])
}

test "a kick in a trip that follows a rise is only told of with the trip" {
  set_time_limit(120s)
  tab = page_with_regions(four_and_two, file_of((_, time) => {
    small_rise(time - 20.0) + trip(time - 30.0) + pulse(time, 33.0, 33.1, -200.0)
  }))

  expect listed(tab) == ["Grid-wide rise", "Grid-wide fall"]
  expect heading(tab) == "Grid-wide fall at 12:00:30.0"
  expect figures(tab)[..2] == ["−61.0 mHz/s", "49.717 Hz"]
  expect power(tab) == "About 730 MW of generation lost"
  expect_warned(tab, ["A kick at 12:00:33.0 was passed over."], row: 1)

  tab.click("Previous disturbance")
  expect heading(tab) == "Grid-wide rise at 12:00:20.3" and figures(tab)[1] == "50.030 Hz"
  expect power(tab) == "About 180 MW of load lost" and warnings(tab) == []
}

test "at 12 readings a second, a short gap or a kick is two of them, and not three" {
  set_time_limit(120s)
  gap = "Bude has a gap in its readings from 12:00:30.000, which may have moved the lowest point."
  (is_gap, readings, lowest, expected) = each<(Bool, F64, Text, List<Text>)>(
    (true, 2.0, "49.700 Hz", []),
    (true, 3.0, "49.700 Hz", [gap]),
    (false, 2.0, "49.700 Hz", ["A kick at 12:00:30.000 was passed over."]),
    (false, 3.0, "49.525 Hz", ["A brief dip may have set the lowest point and the recovery."]),
  )

  tab = page_with_regions(
    four_and_two,
    file_of((station, time) => {
      fault = if is_gap { only_at(station, 1, F64.nan()) } else { -200.0 }
      trip(time - 20.0) + pulse(time, 30.0, 30.0 + readings / 12.0, fault)
    }, rate: 12),
  )

  expect figures(tab)[..2] == ["−60.0 mHz/s", lowest]
  expect_warned(tab, expected)
}
