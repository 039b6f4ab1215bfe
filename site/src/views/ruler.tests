import test_tabs { BrowserTab, css }
import ../fixtures { across, page_with, point_at_time, trip_file }

with test_tabs

fn measuring() -> BrowserTab {
  tab = page_with(trip_file())
  tab.click("Measure")
  tab
}

fn drag_between(tab: BrowserTab, from: F64, to: F64) {
  point_at_time(tab, from)
  tab.pointer_down()
  point_at_time(tab, to)
  tab.pointer_up()
}

fn ends(tab: BrowserTab) -> List<Text> {
  [tab.value("From, in seconds"), tab.value("To, in seconds")]
}

fn readings(tab: BrowserTab) -> List<Text> { tab.texts(css(".readout dd")) }

test "a drag measures the common frequency, from either end, and doesn't move the chart" {
  tab = measuring()
  zero = across(tab, 0.0)
  drag_between(tab, 4.0, 1.0)
  expect ends(tab) == ["1", "4"] and across(tab, 0.0) == zero
  expect readings(tab) == ["−60.0 mHz/s", "−180 mHz", "49.760 Hz at 4.0 s", "49.940 Hz at 1.0 s"]
  expect tab.attribute(css(".band"), "x")?.to_float()?.is_near(across(tab, 1.0), 0.01) == true
}

test "an end of the ruler can be dragged by itself" {
  tab = measuring()
  drag_between(tab, 5.0, 15.0)
  drag_between(tab, 15.0, 35.0)
  expect ends(tab) == ["5", "35"]
  expect readings(tab) == ["+5.0 mHz/s", "+150 mHz", "49.700 Hz at 5.0 s", "49.850 Hz at 35.0 s"]
}

test "the ruler leaves out a meter that the common frequency leaves out" {
  tab = measuring()
  tab.click("Next disturbance")
  tab.click("Measure")
  tab.type("From, in seconds", "-1")
  tab.press("enter")
  expect readings(tab)[2].starts_with("50.000 Hz")
}

test "a click, or a drag that's broken off, leaves the ruler as it was" {
  tab = measuring()
  drag_between(tab, 1.0, 4.0)
  drag_between(tab, 30.0, 30.0)
  expect ends(tab) == ["1", "4"]
  tab.pointer_down()
  point_at_time(tab, 40.0)
  expect ends(tab) == ["30", "40"]
  tab.press("escape")
  point_at_time(tab, 35.0)
  tab.pointer_up()
  expect ends(tab) == ["1", "4"]
}

test "the ends can be typed, and are kept in order and within the readings" {
  tab = measuring()
  drag_between(tab, 1.0, 4.0)
  tab.type("To, in seconds", "-500")
  tab.press("enter")
  expect ends(tab) == ["-20", "1"] and readings(tab)[1] == "−60 mHz"
  tab.type("From, in seconds", "1")
  tab.press("enter")
  expect tab.is_visible("It takes two readings to measure anything.")
}

test "the ruler is put away by its button, or by going to another disturbance" {
  tab = measuring()
  expect tab.count(css(".readout, .band")) == 2
  tab.click("Measure")
  expect tab.count(css(".readout, .band")) == 0
  tab.click("Measure")
  tab.click("Next disturbance")
  expect tab.count(css(".readout, .band")) == 0
}
