import test_tabs { BrowserTab, css }
import ../fixtures { across, between_labels, corners, down, page_with, point_at_time, trip_file }

with test_tabs

fn passes_through(tab: BrowserTab, selector: Str, x: F64, y: F64) -> Bool {
  corners(tab, selector).any(corner => corner.0.is_near(x, 0.02) and corner.1.is_near(y, 0.1))
}

fn times(tab: BrowserTab) -> List<Text> { tab.texts(css(".surface .time-axis span")) }

// At 2.6 s after the onset the common frequency is 156 mHz down, and the swing is at 0.950 of its
// height. That puts Ayr 38.0 mHz above it, and Deal 34.2 mHz below.
test "the lines are drawn where the axes say that the readings are" {
  tab = page_with(trip_file())
  x = across(tab, 2.6)
  expect passes_through(tab, ".common", x, down(tab, 49.844))
  expect passes_through(tab, ".frequency .station:nth-of-type(1)", x, down(tab, 49.882))
  expect passes_through(tab, ".frequency .station:nth-of-type(4)", x, down(tab, 49.8098))
  y = between_labels(tab, ".swings .value-axis div", "top", "−20", "40", (38.0 + 20.0) / 60.0)
  expect passes_through(tab, ".swings .station:nth-of-type(1)", x, y)
}

test "the key reads each station under the pointer, and hiding one leaves the common frequency" {
  tab = page_with(trip_file())
  tab.click("Show Ayr")
  expect tab.count(css(".frequency path.station")) == 3
  expect passes_through(tab, ".common", across(tab, 2.6), down(tab, 49.844))
  point_at_time(tab, 2.6)
  expect tab.texts(css(".key small")) == ["49.882", "49.863", "49.821", "49.810", "49.844"]
  expect tab.texts(css(".cursor")) == ["12:00:22.6"]
  tab.click("Show Ayr")
  expect tab.count(css(".frequency path.station")) == 4
}

test "the keyboard can read each station at any sample too" {
  tab = page_with(trip_file())
  tab.click("First seconds")
  for _ in 0..27 { tab.press_in("Chart", "shift+right") }

  tab.press_in("Chart", "shift+left")
  expect tab.texts(css(".cursor")) == ["12:00:22.6"]
  expect tab.texts(css(".key small")) == ["49.882", "49.863", "49.821", "49.810", "49.844"]
}

test "the ready-made views, the buttons and the keys all zoom" {
  tab = page_with(trip_file())
  expect times(tab) == ["0 s", "10 s", "20 s", "30 s", "40 s"]
  tab.click("Zoom in")
  expect times(tab) == ["0 s", "5 s", "10 s", "15 s", "20 s"]
  expect tab.count(css(".toolbar [aria-label=Show] [aria-pressed=true]")) == 0
  tab.press_in("Chart", "right")
  expect times(tab) == ["5 s", "10 s", "15 s", "20 s"]
  tab.click("First seconds")
  expect times(tab) == ["−1 s", "0 s", "1 s", "2 s", "3 s", "4 s"]
  tab.click("Recovery")
  expect tab.texts(css(".mark")) == ["Lowest 49.700 Hz", "Halfway back", "90% back"]
  tab.click("Everything")
  expect tab.is_disabled("Zoom out") and not tab.is_disabled("Zoom in")
}

test "a drag moves the chart, and a move after it doesn't" {
  tab = page_with(trip_file())
  point_at_time(tab, 30.0)
  tab.pointer_down()
  point_at_time(tab, 20.0)
  tab.pointer_up()
  expect times(tab) == ["10 s", "20 s", "30 s", "40 s", "50 s"]
  point_at_time(tab, 50.0)
  expect times(tab) == ["10 s", "20 s", "30 s", "40 s", "50 s"]
}

test "two fingers zoom the chart, and leave the ruler alone" {
  tab = page_with(trip_file())
  tab.click("Measure")
  before = tab.texts(css(".readout dd"))
  tab.finger_down("Chart", 100.0, 50.0)
  tab.finger_move("Chart", 130.0, 50.0)
  expect tab.texts(css(".readout dd")) != before
  tab.finger_down("Chart", 230.0, 50.0, finger: 2)
  tab.finger_move("Chart", 330.0, 50.0, finger: 2)
  tab.finger_up(finger: 2)
  tab.finger_up()
  expect times(tab).has("15 s") and tab.texts(css(".readout dd")) == before
}

test "a press on the strip of the whole recording moves the chart there" {
  tab = page_with(trip_file())
  tab.point_at(css(".strip"), tab.bounding_box(css(".strip")).width * 100.0 / 150.0, 20.0)
  tab.pointer_down()
  tab.pointer_up()
  expect times(tab) == ["60 s", "70 s", "80 s", "90 s", "100 s"]
}
