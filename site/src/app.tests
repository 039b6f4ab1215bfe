import test_tabs { css, open_tab, role, wait }
import ./fixtures {
  csv_of, open_file, open_regions, page_of, page_with, power, style_percent, trip_file,
}
import ./readings/signals { hiss, only_at, pulse, record, swinging_trip, trip }

with test_tabs

test "the page opens on a made-up day, with its largest trip selected" {
  set_time_limit(120s)
  tab = open_tab("/")
  wait(1s)
  expect tab.texts(css(".masthead p")) == ["Made-up day 1 · 8 stations, 10 readings a second, 24 h"]
  kinds = tab.texts(css(".entry strong"))
  expect kinds.size == 8 and tab.count(css(".pins button")) == 8
  expect kinds.count(it => it == "Grid-wide fall") == 4
    and kinds.count(it => it == "Jump at one station") == 2
  expect tab.has_text(css(".entry[aria-current=true]"), "Swings die too slowly")
  expect tab.texts(css(".story")) == [
    "What was made up: 1,300 MW of generation tripped at Penhale, with the stabilizers almost off.",
  ]
}

test "a made-up day offers its regions, and says how far a shock's inertia was from theirs" {
  set_time_limit(120s)
  tab = open_tab("/")
  wait(1s)
  expect tab.texts(css(".inertia-story"))
    == ["The inertia was then 265 GW·s, which is 32% above the 200 GW·s of the day's own regions."]
  tab.click("Use its regions")
  expect tab.has_text(css(".weighting"), "North 71.25 GW·s, Middle 53.75 GW·s and South 75 GW·s.")
  expect power(tab) == "About 910 MW of generation lost" and tab.count(css(".offer")) == 0

  open_regions(tab)
  expect tab.has_text(css(".unplaced"), "Marlow Cross and Penhale have no region")
  expect tab.is_visible("Use them in place of yours")
  open_file(tab, "noon.csv", trip_file())
  expect tab.count(css(".offer, .inertia-story")) == 0
}

test "a file's disturbances are listed, and one station's jump isn't called grid-wide" {
  tab = page_with(trip_file())
  expect tab.texts(css(".masthead p"))
    == ["noon.csv · 4 stations, 10 readings a second, 2 min 30 s"]
  expect tab.texts(css(".entry strong")) == ["Grid-wide fall", "Jump at one station"]
  expect tab.texts(css(".entry small")) == ["12:00:20 · 4 of 4 stations", "12:02:10 · Crewe only"]
  expect tab.texts(css(".entry .size")) == ["−300 mHz"]
  expect tab.texts(css(".entry .badge")) == ["Swings die too slowly"]
}

test "two stations that jump opposite ways are regional, and two spikes 2 s apart are each one's own" {
  tab = page_with(csv_of(record(3, 150, (station, time) => {
    [pulse(time, 100.0, 100.1, 100.0), pulse(time, 102.0, 102.1, -100.0), 0.0][station]
      + pulse(time, 30.0, 150.0, [-50.0, 0.0, 50.0][station])
  })))

  expect tab.texts(css(".entry strong"))
    == ["Regional disturbance", "Jump at one station", "Jump at one station"]
  expect tab.texts(css(".entry small"))
    == ["00:00:30 · 2 of 3 stations", "00:01:40 · Ayr only", "00:01:42 · Bude only"]
  expect tab.has_text(css(".heading"), "Ayr and Crewe moved by 20 mHz or more in 2 s.")
}

test "a larger threshold drops the small jump, and a smaller one finds it again" {
  tab = page_with(trip_file())
  tab.click("Go to disturbance 2")
  tab.type("Smallest jump", "80 mHz in 2 s")
  wait(100ms)
  expect tab.texts(css(".entry strong")) == ["Grid-wide fall"]
  expect tab.texts(css(".entry[aria-current=true] .size")) == ["−300 mHz"]
  tab.type("Smallest jump", "40 mHz in 2 s")
  expect tab.count(css(".entry")) == 2
  tab.click("Go to disturbance 2")
  tab.type("Smallest jump", "10 mHz in 2 s")
  expect tab.texts(css(".entry[aria-current=true] small")) == ["12:02:10 · Crewe only"]
}

test "the pins and the frame on the strip are at their times" {
  // The strip is 149.9 s long. The trip is noticed at 20.4 s, and the chart runs from 16 to 64 s.
  tab = page_with(trip_file())
  expect style_percent(tab, "Go to disturbance 1", "left").is_near(20.4 / 1.499, 0.01)
  expect style_percent(tab, "Go to disturbance 2", "left").is_near(130.0 / 1.499, 0.01)
  expect style_percent(tab, css(".window"), "left").is_near(16.0 / 1.499, 0.01)
  expect style_percent(tab, css(".window"), "width").is_near(48.0 / 1.499, 0.01)
}

test "among many jumps, the trip has a pin and is scrolled into sight in the list" {
  tab = page_with(csv_of(record(3, 1100, (station, time) => {
    spike = if time < 1000.0 { pulse(time.floor_mod(14.0), 5.0, 5.1, 100.0) } else { 0.0 }
    F64(station) + trip(time - 1030.0) + only_at(station, 0, spike)
  })))

  expect tab.is_visible("73 disturbances") and tab.count(css(".pins button")) < 40
  expect tab.texts(css(".pins .grid_wide")) == ["73"]
  expect tab.bounding_box(css(".entry[aria-current=true]"))
    .overlaps(tab.bounding_box(css(".found ol")))
  expect tab.bounding_box(css("h1")).y >= 0.0
}

test "a new file starts with every station shown and the ruler put away" {
  tab = page_with(trip_file())
  tab.click("Show Deal")
  tab.click("Measure")
  open_file(tab, "next.csv", trip_file())
  expect tab.count(css(".frequency path.station")) == 4 and tab.count(css(".readout")) == 0
}

test "asking for a made-up day abandons a file that's still being read" {
  tab = page_with(trip_file())
  tab.add_file("late.csv", "text/csv", trip_file().bytes)
  tab.drop_files(css(".page"), ["late.csv"])
  expect tab.is_visible("Reading…")
  tab.click("Make up a day")
  wait(30ms)
  expect tab.is_visible("Making up a day…") and tab.texts(css(".masthead strong")) == ["noon.csv"]
}

test "noisy readings open with a larger threshold, and a smaller one brings a warning" {
  tab = page_with(
    csv_of(record(3, 100, (station, time) => trip(time - 20.0) + 4.0 * hiss(station, time)))
  )
  expect tab.value("Smallest jump") == "40000"
    and tab.texts(css(".entry strong")) == ["Grid-wide fall"]
  expect tab.count(css(".found .alert")) == 0
  tab.type("Smallest jump", "20 mHz in 2 s")
  expect tab.has_text(css(".found .alert"), "some of these may be chance")
}

test "a trip that's lost in a gap at every station isn't listed, but the gap is told of" {
  tab = page_of(
    150,
    (station, time) => swinging_trip(station, time) + pulse(time, 19.0, 30.1, F64.nan()),
  )
  expect tab.texts(css(".found .alert")) == [
    "There's 1 stretch of over 2 s with no readings at any station, which may hide a disturbance. It began at 12:00:19.0 and lasted 11.1 s.",
  ]
  expect not tab.texts(css(".entry strong")).has("Grid-wide fall")
}

test "a gap at one station, or a short one at all of them, isn't told of beside the list" {
  (stations, from, to) = each((1, 19.0, 30.1), (4, 100.0, 101.1), (4, 100.0, 102.0))
  tab = page_of(150, (station, time) => {
    swinging_trip(station, time)
      + if station < stations { pulse(time, from, to, F64.nan()) } else { 0.0 }
  })

  expect tab.count(css(".found .alert")) == 0 and tab.count(css(".entry")) == 1
}

data Hole { at: u8, samples: u8, is_only_at_ayr: Bool }

test "wherever the gaps are, those of over 2 s at every station are counted, with the longest" (
  holes: List<Hole>,
) {
  set_time_limit(120s)
  var recording = record(2, 60, (station, _) => F64(station))
  for hole in holes[..min(holes.size, 6)] {
    first = 2 * Int(hole.at)
    for station in 0..if hole.is_only_at_ayr { 1 } else { 2 } {
      recording.stations[station].readings[first..first + 15 + Int(hole.samples) % 30].fill(0)
    }
  }

  // Bude only has a gap where Ayr has one too.
  marks = recording.stations[1].readings.map(it => if it == 0 { "-" } else { " " }).join("")
  long = marks.words().list().filter(it => it.size > 20)
  told = page_with(csv_of(recording)).texts(css(".found .alert")).join(" ")
  longest = long.max_by(it => it.size) else {
    expect told == ""
    return
  }

  began = recording.clock_at(marks.cut_text(longest).0.size)
  expect told.contains(" {long.size.with_noun("stretch", "stretches")} of over 2 s")
  expect told.ends_with("began at {began} and lasted {(F64(longest.size) / 10.0).to_fixed(1)} s.")
}

test "a bad file is refused with the reason, and what was open stays" {
  tab = page_with(trip_file())
  open_file(tab, "bad.csv", "time,Ayr\n0,50\nsoon,50\n")
  expect tab.has_text(role(:alert), "bad.csv, line 3: \"soon\" isn't a time")
  expect tab.texts(css(".masthead strong")) == ["noon.csv"] and tab.count(css(".entry")) == 2
  open_file(tab, "calm.csv", "time,Ayr,kV\n0,50,400\n0.1,50,400\n")
  expect tab.count(role(:alert)) == 0 and tab.is_visible("0 disturbances")
  expect tab.is_visible("kV doesn't hold frequencies, so it's left out.")
}

test "several files open as one recording" {
  tab = open_tab("/")
  for name in ["Ayr.csv", "Bude.csv"] {
    offset = F64(name.size)
    text = csv_of(record(1, 60, (_, time) => offset + trip(time - 20.0))).replace("Ayr", "Hz")
    tab.add_file(name, "text/csv", text.bytes)
  }

  tab.drop_files(css(".page"), ["Ayr.csv", "Bude.csv"])
  wait(200ms)
  expect tab.texts(css(".masthead strong")) == ["2 files"]
  expect tab.texts(css(".entry small")) == ["00:00:20 · 2 of 2 stations"]
}

test "a file that's opened while a day is being made up is the one that's shown" {
  tab = page_with(trip_file())
  tab.click("Make up a day")
  open_file(tab, "later.csv", trip_file(damping: 0.08))
  wait(1s)
  expect tab.texts(css(".masthead strong")) == ["later.csv"]
  expect tab.count(css(".entry .size")) == 1 and tab.count(css(".entry .badge")) == 0
}

test "the keys that the help lists do what it says" {
  tab = page_with(trip_file())
  tab.press("?")
  expect tab.has_text(role(:dialog), "Next disturbance")
  tab.press("escape")
  tab.press("1")
  tab.press("n")
  tab.press("n")
  expect tab.texts(css(".heading h2")) == ["Jump at one station at 12:02:10.0"]
  expect tab.texts(css(".toolbar [aria-pressed=true]")) == ["First seconds"]
  tab.press("p")
  tab.press("m")
  expect tab.count(css(".figure")) == 4 and tab.count(css(".readout")) == 1
}

test "the help's example of a file can be opened" {
  tab = page_with(trip_file())
  tab.click("How it works")
  example = tab.texts(css("dialog pre"))[0].replace(" 2027", "\n2027")
  tab.click("Close")
  open_file(tab, "example.csv", example)
  expect tab.texts(css(".masthead p"))
    == ["example.csv · 3 stations, 10 readings a second, 0.2 s from 2027-01-09"]
  expect tab.is_visible("No disturbances") and tab.is_disabled("Download")
}

test "the page fits a phone, where a choice from the list brings the chart into sight" {
  tab = page_with(trip_file())
  tab.resize(360, 740)
  tab.click("Measure")
  expect not tab.overflows_horizontally(css("html"))
  tab.click(css(".entry", showing: "Grid-wide fall"))
  wait(1s)
  expect 0.0 <= tab.bounding_box(css(".heading")).y < 740.0
}

test "nothing that someone does at random breaks the page" {
  set_time_limit(300s)
  page_with(trip_file()).run_random_steps(40)
}
