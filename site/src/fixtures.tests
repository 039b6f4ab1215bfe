// Files with answers that can be worked out by hand, for the page's tests.
import csv
import test_tabs { BrowserTab, css, open_tab, wait }
import ./readings/recording { Recording }
import ./readings/signals { northern_trip, only_at, pulse, record, ringing, three_and_one, trip }

pub fn csv_of(recording: Recording) -> Text {
  var text = "time,{recording.names(recording.every_station()).join(",")}\n"
  for sample in 0..recording.sample_count {
    cells = recording.stations.map(station => station.hertz(sample)?.to_fixed(6) else "")
    text.add("{recording.clock_at(sample)},{cells.join(",")}\n")
  }

  text
}

// Four stations from noon. At 12:00:20 they all fall at 60 mHz a second to 49.7 Hz, and climb back
// at 5 mHz a second. From two seconds in, Ayr and Bude swing against Crewe and Deal, with a period
// of 2.5 s. At 12:02:10, Crewe's meter spikes.
pub fn trip_file(damping: F64 = 0.0325) -> Text {
  recording = record(4, 150, (station, time) => {
    swing = [40.0, 20.0, -24.0, -36.0][station] * ringing(time - 22.0, 2.5, damping)
    trip(time - 20.0) + swing + only_at(station, 2, pulse(time, 130.0, 130.1, -60.0))
  })

  csv_of(Recording { ..recording, start_ms: 12 * 3_600_000 })
}

pub fn open_file(tab: BrowserTab, name: Str, text: Str) {
  tab.add_file(name, "text/csv", text.bytes)
  tab.drop_files(css(".page"), [name])
  wait(200ms)
}

pub fn page_with(text: Str) -> BrowserTab {
  tab = open_tab("/")
  open_file(tab, "noon.csv", text)
  tab
}

// Four stations from noon, with the last row at `seconds`.
pub fn page_of(seconds: Size, offset: fn(Int, F64) -> F64) -> BrowserTab {
  recording = record(4, seconds + 1, offset)
  page_with(csv_of(Recording { ..recording, sample_count: seconds * 10 + 1, start_ms: 43_200_000 }))
}

// The northern trip from noon, with `extra` millihertz added.
pub fn northern(extra: fn(Int, F64) -> F64) -> Recording {
  recording = record(4, 150, (station, time) => northern_trip(station, time) + extra(station, time))
  Recording { ..recording, start_ms: 43_200_000 }
}

pub fn northern_file(stations: [Int] = [0, 1, 2, 3]) -> Text {
  whole = northern((_, _) => 0.0)
  csv_of(Recording { ..whole, stations: stations.map(station => whole.stations[station]) })
}

pub fn open_regions(tab: BrowserTab, text: Str = three_and_one) {
  tab.click("Regions")
  tab.add_file("regions.csv", "text/csv", text.bytes)
  tab.drop_files(css(".regions-zone"), ["regions.csv"])
  wait(200ms)
}

pub fn page_with_regions(regions: Str, readings: Str) -> BrowserTab {
  tab = page_with(readings)
  open_regions(tab, regions)
  tab
}

// Types into the form for regions, and applies it.
pub fn set_fields(tab: BrowserTab, fields: [(Str, Str)]) {
  tab.click("Regions")
  for (field, text) in fields { tab.type(field, text) }
  tab.press("tab")
  tab.click("Apply")
  wait(100ms)
}

// Six stations from noon.
pub fn file_of(offset: fn(Int, F64) -> F64, seconds: Size = 150, rate: Int = 10) -> Text {
  recording = record(6, seconds, offset, rate: rate)
  csv_of(Recording { ..recording, start_ms: 43_200_000 })
}

pub fn heading(tab: BrowserTab) -> Text { tab.texts(css(".heading h2")).join("") }

pub fn listed(tab: BrowserTab) -> List<Text> { tab.texts(css(".entry strong")) }

pub fn figures(tab: BrowserTab) -> List<Text> { tab.texts(css(".figure")) }

pub fn power(tab: BrowserTab) -> Text { tab.texts(css(".power")).join("") }

pub fn warnings(tab: BrowserTab) -> List<Text> { tab.texts(css("main .warning")) }

// They're those of `trip`, with 300 GW·s. A time of recovery may be off by one reading.
pub fn expect_the_true_figures(tab: BrowserTab) {
  expect figures(tab)[..2] == ["−60.0 mHz/s", "49.700 Hz"]
  expect tab.has_text(css(".figures"), "−300 mHz, after 5.0 s")
  expect figures(tab)[2] is "35.0 s" | "35.1 s" and figures(tab)[3] is "59.0 s" | "59.1 s"
  expect power(tab) == "About 720 MW of generation lost"
}

pub fn download(tab: BrowserTab, item: Str) -> Text {
  tab.click("Download")
  tab.click(item)
  tab.downloads().last()?.text() else panic("a file was downloaded")
}

// A row of the downloaded findings, under each column's name.
pub fn findings(tab: BrowserTab, row: Size = 0) -> Map<Text, Text> {
  rows = csv.rows(download(tab, "Findings for every disturbance"), ',')
  var cells = Map<Text, Text>()
  for position, name in rows[0] { cells[name] = rows[1 + row][position] }

  cells
}

// The percentage in an element's style, as in "top: 12.5%".
pub fn style_percent(tab: BrowserTab, target: Str, property: Str) -> F64 {
  style = tab.attribute(target, "style") else panic("it has a style")
  rest = style.cut_text("{property}:").1 else panic("it has that property")
  rest.cut('%').0.trim().to_float() else panic("that's a percentage")
}

// The corners of an SVG path that has no gaps.
pub fn corners(tab: BrowserTab, selector: Str) -> List<(F64, F64)> {
  path = tab.attribute(css(selector), "d") else panic("it's a path")
  path.replace("M", "").replace("h0", "").split('L').list().map(corner => {
    (x, y) = corner.cut(' ')
    (x.to_float() else panic("that's a number"), y?.to_float() else panic("that's a number"))
  })
}

// Where a value lies on an axis, judged by two of its labels as a person would judge it.
pub fn between_labels(
  tab: BrowserTab,
  axis: Str,
  property: Str,
  a: Str,
  b: Str,
  share: F64,
) -> F64 {
  start = style_percent(tab, css(axis, text: a), property)
  start + share * (style_percent(tab, css(axis, text: b), property) - start)
}

// How far across the chart a time is, in the view of the fall and its swings.
pub fn across(tab: BrowserTab, seconds: F64) -> F64 {
  between_labels(tab, ".surface .time-axis span", "left", "10 s", "20 s", (seconds - 10.0) / 10.0)
}

// How far down the frequency chart a frequency is, in that same view.
pub fn down(tab: BrowserTab, hertz: F64) -> F64 {
  between_labels(tab, ".frequency .value-axis div", "top", "49.80", "49.90", (hertz - 49.8) / 0.1)
}

// Moves the pointer to a time on the chart, in that same view.
pub fn point_at_time(tab: BrowserTab, seconds: F64) {
  tab.point_at("Chart", tab.bounding_box("Chart").width * across(tab, seconds) / 100.0, 60.0)
}
