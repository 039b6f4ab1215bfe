import test_tabs { BrowserTab, css }
import ../fixtures { across, csv_of, down, page_with, style_percent, trip_file }
import ../readings/signals { only_at, pulse, record, trip }

with test_tabs

fn number(tab: BrowserTab, selector: Str, attribute: Str) -> F64 {
  tab.attribute(css(selector), attribute)?.to_float() else panic("that's a number")
}

fn is_marked(tab: BrowserTab, label: Str, seconds: F64, hertz: F64) -> Bool {
  mark = css(".mark", text: label)
  style_percent(tab, mark, "left").is_near(across(tab, seconds), 0.25)
    and style_percent(tab, mark, "top").is_near(down(tab, hertz), 0.25)
}

test "a trip's figures are those that it was made with, and are marked where they were measured" {
  // The climb is 4.9 mHz a second, so it has regained 150 mHz after 30.7 s and 270 after 55.2 s.
  tab = page_with(csv_of(record(3, 150, (station, time) => {
    F64(station - 1) + trip(time - 20.0) - 0.1 * max(time - 25.0, 0.0)
  })))

  expect tab.texts(css(".heading h2")) == ["Grid-wide fall at 00:00:20.0"]
  expect tab.texts(css(".figure")) == ["−60.0 mHz/s", "49.700 Hz", "35.7 s", "1 min 0 s"]
  expect tab.is_visible("−300 mHz, after 5.0 s") and tab.is_visible("at 49.850 Hz")
  expect is_marked(tab, "Lowest 49.700 Hz", 5.0, 49.7)
    and is_marked(tab, "Halfway back", 35.7, 49.85)
  expect number(tab, "line.slope", "x2").is_near(across(tab, 1.0), 0.01)
  expect number(tab, "line.slope", "y2").is_near(down(tab, 49.94), 0.01)
  expect number(tab, "line.guide", "y1").is_near(down(tab, 50.0), 0.01)
}

test "the slope is measured over the window that's chosen" {
  // The line through 100 t - 10 t² from 0 to T has the slope 100 - 10 T.
  tab = page_with(csv_of(record(2, 60, (_, time) => {
    since = (time - 20.0).clamp(0.0, 5.0)
    100.0 * since - 10.0 * since * since
  })))

  expect tab.texts(css(".figures dt"))[1] == "Highest point"
  expect tab.texts(css(".figure")) == ["+90.0 mHz/s", "50.250 Hz", "Not yet", "Not yet"]
  tab.type("Slope window", "2 s")
  expect tab.texts(css(".figure"))[0] == "+80.0 mHz/s"
  tab.type("Slope window", "0.5 s")
  expect tab.texts(css(".figure"))[0] == "+95.0 mHz/s"
}

test "one station's jump has no figures, and the heading says why it isn't grid-wide" {
  tab = page_with(trip_file())
  expect tab.is_disabled("Previous disturbance") and tab.count(css(".figure")) == 4
  tab.click("Next disturbance")
  expect tab.texts(css(".heading h2")) == ["Jump at one station at 12:02:10.0"]
  expect tab.has_text(css(".heading"), "Only Crewe moved by 20 mHz or more in 2 s.")
  expect tab.is_disabled("Next disturbance") and tab.count(css(".figure, .mark")) == 0
}

test "a trip in a file with one station isn't called grid-wide" {
  tab = page_with(csv_of(record(1, 60, (_, time) => trip(time - 20.0))))
  expect tab.texts(css(".entry strong")) == ["Jump at one station"]
  expect tab.has_text(css(".heading"), "no other station was reporting")

  // It can still be measured by hand. The ruler starts on the climb.
  tab.click("Measure")
  expect tab.texts(css(".readout dd"))[0] == "+5.0 mHz/s"
}

test "a dip that begins in a long gap at every station is measured, with a warning about its start" {
  tab = page_with(csv_of(record(3, 60, (station, time) => {
    F64(station - 1) + pulse(time, 19.8, 20.1, F64.nan()) + pulse(time, 20.1, 20.4, -200.0)
  })))

  expect tab.texts(css(".figure"))[1] == "49.800 Hz"
  expect tab.texts(css("main .alert")) == [
    "A brief dip may have set the slope.",
    "A brief dip may have set the lowest point and the recovery.",
    "No arrival could be timed, so the figures count from when it was noticed, which may be late.",
    "Ayr, Bude and Crewe missed readings as it began, and may have been reached first.",
  ]
}

test "the page says which stations it left out, and when a fall was still going at the end" {
  tab = page_with(csv_of(record(4, 24, (station, time) => {
    if station == 0 {
      0.0
    } else {
      trip(time - 20.0) + only_at(station, 3, pulse(time, 23.0, 23.1, -500.0))
    }
  })))

  expect tab.texts(css(".left-out")) == [
    "The common frequency leaves out Ayr, which hardly moved; and Deal, which jumped by itself at 00:00:23.0.",
  ]
  expect tab.texts(css(".figure"))[1] == "49.766 Hz"
    and tab.is_visible("So far. It hadn't been seen to turn.")
}

test "the page says when a station that it left out parted from the others" {
  tab = page_with(csv_of(record(3, 60, (station, time) => {
    trip(if station == 1 { min(time - 20.0, 2.1) } else { time - 20.0 })
  })))

  expect tab.texts(css(".left-out"))
    == ["The common frequency leaves out Bude, which parted from the others at 00:00:22.2."]
  expect tab.texts(css(".figure"))[1] == "49.700 Hz" and tab.count(css(".place")) == 3
}
