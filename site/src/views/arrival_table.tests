import test_tabs { BrowserTab, css }
import ../fixtures { csv_of, page_with, style_percent }
import ../readings/signals { only_at, pulse, record, trip }

with test_tabs

fn page_with_delays(delays: [F64]) -> BrowserTab {
  page_with(csv_of(record(delays.size, 40, (station, time) => {
    F64(station) + trip(time - 20.0 - delays[station])
  })))
}

fn column(tab: BrowserTab, class: Str) -> List<Text> { tab.texts(css(".arrivals .{class}")) }

test "stations a sample apart are tied, and stations two samples apart aren't" {
  tab = page_with_delays([0.3, 0.1, 0.0, 0.8, 0.8])
  expect column(tab, "station-name") == ["Crewe", "Bude", "Ayr", "Deal", "Ely"]
  expect column(tab, "place") == ["=1", "=1", "3", "=4", "=4"]
  expect column(tab, "delay") == ["0.0 s", "0.1 s", "0.3 s", "0.8 s", "0.8 s"]
  expect column(tab, "ties") == ["Bude", "Crewe", "—", "Ely", "Deal"]
  expect style_percent(tab, css("tr:has(.ties):nth-child(3) .track i"), "left") == 37.5
  expect column(tab, "footnote").is_empty()
}

test "the first seconds have a ring where each station arrived" {
  tab = page_with_delays([0.0, 0.5])
  expect tab.count(css(".arrival")) == 0
  tab.click("First seconds")

  // That view runs from -1 s to 4 s, and the arrivals are at 0.1 s and 0.6 s.
  expect style_percent(tab, css(".arrival:nth-of-type(1)"), "left").is_near(22.0, 0.01)
  expect style_percent(tab, css(".arrival:nth-of-type(2)"), "left").is_near(32.0, 0.01)
}

test "a chain of ties shares a place, and the page says so" {
  tab = page_with_delays([0.0, 0.1, 0.2])
  expect column(tab, "place") == ["=1", "=1", "=1"]
  expect column(tab, "ties") == ["Bude", "Ayr and Crewe", "Bude"]
  expect column(tab, "footnote")[0].starts_with("Where one tie overlaps the next")
}

test "a station whose arrival falls in a gap is named and isn't ranked" {
  tab = page_with(csv_of(record(3, 40, (station, time) => {
    F64(station) + trip(time - 20.0) + only_at(station, 1, pulse(time, 19.8, 20.3, F64.nan()))
  })))

  expect column(tab, "station-name") == ["Ayr", "Crewe"]
  expect column(tab, "footnote") == ["The readings can't fix an arrival at Bude."]
}
