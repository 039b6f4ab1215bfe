// What the page and the findings call a disturbance, when regions make the majority one of inertia.
import test_tabs { BrowserTab, css, open_tab, wait }
import ./fixtures {
  download, figures, file_of, findings, heading, listed, open_file, open_regions, page_with,
  page_with_regions, power, set_fields, warnings,
}
import ./readings/signals { four_and_two, only_at, pulse, trip, wide_swing }

with test_tabs

// Each station has a letter, by which it falls or rises at 20 s, or stays level.
fn moved(letters: Str, station: Int, time: F64) -> F64 {
  match letters[station] {
    'f' => trip(time - 20.0)
    'r' => -trip(time - 20.0)
    else => 0.0
  }
}

fn file_with(letters: Str) -> Text { file_of((station, time) => moved(letters, station, time)) }

fn clear_regions(tab: BrowserTab) {
  tab.click("Regions")
  tab.click("Clear regions")
  wait(100ms)
}

fn selected(tab: BrowserTab) -> List<Text> { tab.texts(css(".entry[aria-current=true] .pin")) }

// The one disturbance is selected, and the list, the pin, the heading and the findings agree on it.
fn expect_named(tab: BrowserTab, name: Str, seen_at: Str) {
  is_grid_wide = name.starts_with("Grid-wide")
  expect listed(tab) == [name] and selected(tab) == ["1"]
  expect tab.texts(css(".entry small")) == ["12:00:20 · {seen_at} stations"]
  expect tab.count(css(".pins .grid_wide")) == if is_grid_wide { 1 } else { 0 }
  expect tab.attribute(css(".pins .pin"), "data-tip") == "{name} at 12:00:20"
  expect heading(tab).starts_with("{name} at 12:00:20.")
  row = findings(tab)
  expect row.get("Kind") == name and row.get("Seen at") == "{seen_at} stations"
  if is_grid_wide { return }
  expect tab.count(css(".figure, .arrivals, .power, .region-table")) == 0
  for column in ["Extreme (Hz)", "First arrival", "Power lost (MW)"] {
    expect row.get(column) is none or row.get(column) == ""
  }
}

// What the sentence under the heading says after the size of the jump.
fn why(tab: BrowserTab) -> Text {
  tab.texts(css(".heading p"))[0].cut_text("in 2 s.").1?.trim() else ""
}

const is_enough =
  "more than half, and the weighted frequency fell by over 10 mHz, so it's called grid-wide."

const is_too_little = "no more than half, so it isn't called grid-wide."

fn expect_without(tab: BrowserTab, region: Str) {
  expect warnings(tab).any(it => it.starts_with("{region} is missing, as it has no station"))
  expect power(tab) == "Power lost is withheld"
}

test "a swing where most meters are is only regional with regions, and as it was once they're cleared" {
  set_time_limit(120s)
  tab = page_with(file_of((station, time) => wide_swing(station, time - 20.0)))
  expect_named(tab, "Grid-wide rise", "4 of 6")
  expect why(tab) == ""
  before = download(tab, "Findings for every disturbance")

  open_regions(tab, four_and_two)
  expect_named(tab, "Regional disturbance", "4 of 6")
  expect why(tab) == "33% of the inertia rose, which is {is_too_little}"
  expect tab.texts(css(".sides")) == ["North swings against South."]
  expect tab.has_text(css(".mode h3"), "Every 3.00 s")

  clear_regions(tab)
  expect_named(tab, "Grid-wide rise", "4 of 6")
  expect download(tab, "Findings for every disturbance") == before
}

test "a fall at every station is grid-wide through a swing, and has its figures" {
  set_time_limit(120s)
  tab = page_with_regions(
    four_and_two,
    file_of((station, time) => trip(time - 20.0) + wide_swing(station, time - 20.0)),
  )
  expect_named(tab, "Grid-wide fall", "6 of 6")
  expect heading(tab) == "Grid-wide fall at 12:00:20.0"
  expect tab.texts(css(".heading p")) == [
    "6 of 6 stations fell together, by 20 mHz or more in 2 s. 100% of the inertia fell, which is {is_enough}",
  ]
  expect figures(tab)[..2] == ["−60.0 mHz/s", "49.700 Hz"]
  expect tab.has_text(css(".figures"), "after 5.0 s")
  expect power(tab) == "About 720 MW of generation lost"
}

test "two stations' fall is grid-wide while they have over half of the inertia" {
  set_time_limit(120s)
  tab = page_with(file_with("----ff"))
  expect_named(tab, "Regional disturbance", "2 of 6")

  open_regions(tab, four_and_two)
  expect_named(tab, "Grid-wide fall", "2 of 6")
  expect figures(tab)[..2] == ["−60.0 mHz/s", "49.700 Hz"]
  expect why(tab) == "67% of the inertia fell, which is {is_enough}"
  left_out = ["Ayr", "Bude", "Crewe", "Deal"].map(name => "{name}, which hardly moved")
  expect tab.has_text(css(".left-out"), "leaves out {left_out.join("; and ")}.")
  expect_without(tab, "North")

  set_fields(tab, [("Inertia of South", "100")])
  expect_named(tab, "Regional disturbance", "2 of 6")
  expect why(tab) == "50% of the inertia fell, which is {is_too_little}"
  set_fields(tab, [("Inertia of South", "100.1")])
  expect_named(tab, "Grid-wide fall", "2 of 6")
  expect why(tab) == "50% of the inertia fell, which is {is_enough}"
}

test "a light region's fall is regional, but only while the regions are in use" {
  set_time_limit(120s)
  tab = page_with(file_with("ffff--"))
  expect_named(tab, "Grid-wide fall", "4 of 6")
  open_regions(tab, four_and_two)
  expect_named(tab, "Regional disturbance", "4 of 6")
  expect why(tab) == "33% of the inertia fell, which is {is_too_little}"
  open_file(tab, "frome.csv", file_with("ffff--").replace("Fleet", "Frome"))
  expect_named(tab, "Grid-wide fall", "4 of 6")
}

test "each station has its share of its region's inertia, and exactly half isn't enough" {
  set_time_limit(120s)
  tab = page_with_regions(four_and_two, file_with("fff-f-"))
  expect_named(tab, "Grid-wide fall", "4 of 6")
  expect power(tab) == "About 720 MW of generation lost"
  expect why(tab) == "58% of the inertia fell, which is {is_enough}"
  open_file(tab, "half.csv", file_with("ff--f-"))
  expect_named(tab, "Regional disturbance", "3 of 6")
  expect why(tab) == "50% of the inertia fell, which is {is_too_little}"
}

test "the inertia that rises is taken off what falls" {
  set_time_limit(120s)
  tab = page_with_regions(four_and_two, file_with("r---ff"))
  expect_named(tab, "Grid-wide fall", "2 of 6")
  expect why(tab) == "67% of the inertia fell and 8% rose, and the difference is {is_enough}"
  open_file(tab, "two.csv", file_with("rr--ff"))
  expect_named(tab, "Regional disturbance", "4 of 6")
  expect why(tab) == "67% of the inertia fell and 17% rose, and the difference is {is_too_little}"
}

test "if the light region rises as the heavy one falls, the figures are the heavy one's" {
  set_time_limit(120s)
  tab = page_with_regions(
    four_and_two,
    file_of((station, time) => trip(time - 20.0) * if station < 4 { -0.5 } else { 1.0 }),
  )
  expect_named(tab, "Grid-wide fall", "2 of 6")
  expect figures(tab)[..2] == ["−60.0 mHz/s", "49.700 Hz"]
  for name in ["Ayr", "Bude", "Crewe", "Deal"] {
    expect tab.has_text(css(".left-out"), "{name}, which parted from the others")
  }

  expect_without(tab, "North")
}

test "one station with most of the inertia isn't grid-wide, and the sentence says why" {
  set_time_limit(120s)
  tab = page_with(file_with("ff---r"))
  open_regions(tab, four_and_two.replace("Ely,South,200", "Ely,North,100").replace("200", "900"))
  expect_named(tab, "Regional disturbance", "3 of 6")
  expect why(tab)
    == "4% of the inertia fell and 90% rose, but only one station rose, so it isn't called grid-wide."
}

test "when two stations keep a disturbance going, its note doesn't call them most of the stations" {
  set_time_limit(120s)
  tab = page_with_regions(four_and_two, file_of((station, time) => {
    moved("----ff", station, time) + moved("----ff", station, time - 65.0)
  }))

  expect warnings(tab).any(it => it.starts_with("Most of the inertia kept jumping until 12:01:31."))
}

test "a region with no readings is left out of the total" {
  set_time_limit(120s)
  tab = page_with_regions(four_and_two, file_of((station, time) => {
    if station >= 4 and time > 5.0 { F64.nan() } else { moved("ffff--", station, time) }
  }))

  expect_named(tab, "Grid-wide fall", "4 of 4")
  expect why(tab) == "100% of the inertia that was reporting fell, which is {is_enough}"
  expect_without(tab, "South")
}

test "a swing that cancels isn't grid-wide for the heavy region's missing a reading" {
  set_time_limit(120s)
  every_other = each(false, true)
  tab = page_with_regions(four_and_two, file_of((station, time) => {
    sample = (10.0 * time).round().to_int_clamped()
    is_blank = station >= 4 and if every_other { sample % 2 == 1 } else { sample == 205 }
    if is_blank { F64.nan() } else { wide_swing(station, time - 20.0) }
  }))

  expect listed(tab) == ["Regional disturbance"] and power(tab) == ""
}

test "if a majority isn't enough, the sentence says that the weighted frequency didn't move" {
  set_time_limit(120s)

  // The whole of North has jumped at 20.3 s, when South's readings are missed.
  tab = page_with_regions(four_and_two, file_of((station, time) => {
    wide_swing(station, time - 20.0)
      + if station >= 4 { pulse(time, 20.3, 20.4, F64.nan()) } else { 0.0 }
  }))

  expect_named(tab, "Regional disturbance", "4 of 4")
  expect why(tab)
    == "100% of the inertia that was reporting rose, but the weighted frequency didn't rise by over 10 mHz, so it isn't called grid-wide."
}

test "with its own regions, the first made-up day has the same eight disturbances" {
  set_time_limit(300s)
  tab = open_tab("/")
  wait(1s)
  tab.click("Use its regions")
  wait(1s)
  (fall, alone) = ("Grid-wide fall", "Jump at one station")
  expect listed(tab)
    == ["Regional disturbance", fall, "Grid-wide rise", alone, fall, fall, fall, alone]
}

// The south falls at 20 s. Ayr spikes at 50 s, and Bude at 100 s.
fn fall_and_spikes() -> Text {
  file_of((station, time) => {
    moved("----ff", station, time)
      + only_at(station, 0, pulse(time, 50.0, 50.1, 90.0))
      + only_at(station, 1, pulse(time, 100.0, 100.1, 90.0))
  })
}

test "the selected disturbance stays selected when its number changes, and so does the ruler" {
  set_time_limit(120s)
  tab = page_with(fall_and_spikes())
  tab.click("Go to disturbance 3")
  tab.click("Measure")
  ruler = tab.value("From, in seconds")
  open_regions(tab, four_and_two)
  expect selected(tab) == ["2"] and heading(tab) == "Jump at one station at 12:01:40.0"
  clear_regions(tab)
  expect selected(tab) == ["3"] and heading(tab) == "Jump at one station at 12:01:40.0"
  expect tab.value("From, in seconds") == ruler
}

test "if the selected disturbance becomes part of another, the page goes to that one" {
  set_time_limit(120s)
  tab = page_with(fall_and_spikes())
  tab.click("Go to disturbance 2")
  tab.click("Measure")
  open_regions(tab, four_and_two)
  expect selected(tab) == ["1"] and heading(tab) == "Grid-wide fall at 12:00:20.0"
  expect tab.count(css(".readout")) == 0
}

test "a disturbance that's noticed later with regions isn't mistaken for a jump just before it" {
  set_time_limit(120s)
  tab = page_with(file_of((station, time) => {
    trip(time - if station < 4 { 20.0 } else { 22.5 })
      + only_at(station, 0, pulse(time, 18.5, 18.6, 90.0))
  }))

  expect listed(tab) == ["Grid-wide fall"]
  open_regions(tab, four_and_two)
  expect listed(tab) == ["Jump at one station", "Grid-wide fall"] and selected(tab) == ["2"]
}
