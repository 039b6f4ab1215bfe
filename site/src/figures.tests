// The figures that go into an incident report, as the page shows them and as they're downloaded.
import test_tabs { BrowserTab, css }
import ./fixtures { csv_of, figures, findings, page_of, page_with, point_at_time, warnings }
import ./readings/recording { Recording }
import ./readings/signals { kick, only_at, pulse, record, sag, swinging_trip, trip }

with test_tabs

const trip_figures: List<Text> = ["−60.0 mHz/s", "49.700 Hz", "35.0 s", "59.0 s"]
const sag_figures: List<Text> = ["−50.0 mHz/s", "49.600 Hz", "3 min 24 s", "4 min 44 s"]

const slope_dip = "A brief dip may have set the slope."
const lowest_dip = "A brief dip may have set the lowest point and the recovery."
const slope_kick = "A kick was passed over in the slope's window, so the slope may be off."

// Those from the slope to the 90% recovery.
fn measured(row: Map<Text, Text>) -> Text { row.values()[4..11].join(",") }

fn trip_with_ayr_blank(from: F64, through: F64) -> BrowserTab {
  page_of(150, (station, time) => {
    swinging_trip(station, time) + only_at(station, 0, pulse(time, from, through + 0.1, F64.nan()))
  })
}

test "a slow fall is followed to its turn" {
  tab = page_of(400, (_, time) => sag(time - 20.0))
  expect figures(tab) == sag_figures and tab.is_visible("−400 mHz, after 1 min 44 s")
  expect warnings(tab) == [] and tab.texts(css(".entry .size")) == ["−400 mHz"]
  tab.click("Recovery")
  expect tab.texts(css(".mark")) == ["Lowest 49.600 Hz", "Halfway back", "90% back"]
  expect measured(findings(tab)) == "-50.0,1.00,49.600,104.0,yes,204.0,284.0"
}

test "one meter's spike late in a slow fall is its own, and isn't the lowest point" {
  tab = page_of(400, (station, time) => {
    sag(time - 20.0) + only_at(station, 2, pulse(time, 110.0, 110.1, -900.0))
  })

  expect figures(tab) == sag_figures and tab.is_visible("−400 mHz, after 1 min 44 s")
  expect tab.texts(css(".entry small")) == ["12:00:20 · 4 of 4 stations", "12:01:50 · Crewe only"]
}

test "a slow fall that outlasts the readings hadn't been seen to turn" {
  tab = page_of(110, (_, time) => sag(time - 20.0))
  expect figures(tab) == ["−50.0 mHz/s", "49.628 Hz", "Not yet", "Not yet"]
  expect tab.is_visible("−372 mHz, after 1 min 30 s")
  expect tab.is_visible("So far. It hadn't been seen to turn.")
  expect measured(findings(tab)) == "-50.0,1.00,49.628,90.0,no,,"
}

test "drift long after the turn isn't the lowest point" {
  tab = page_of(600, (station, time) => {
    swinging_trip(station, time) - (2.0 * (time - 200.0)).clamp(0.0, 350.0)
  })

  expect figures(tab) == trip_figures and tab.is_visible("−300 mHz, after 5.0 s")
}

test "one missed reading doesn't move the lowest point" {
  tab = trip_with_ayr_blank(25.0, 25.0)

  // The lowest reading that's left is 0.5 mHz up the climb, so each level comes a sample later.
  expect figures(tab) == ["−60.0 mHz/s", "49.700 Hz", "35.1 s", "59.1 s"]
  expect tab.is_visible("−300 mHz, after 5.1 s")
  expect warnings(tab) == [] and tab.texts(css(".entry .size")) == ["−300 mHz"]
  expect findings(tab).get("Notes") == ""

  // The chart and the ruler have the same common frequency, and Ayr still shows its gap. The bridge
  // cuts the corner, which lifts the average by 0.6 mHz.
  point_at_time(tab, 5.0)
  expect tab.texts(css(".key small")) == ["missed", "49.715", "49.682", "49.673", "49.701"]
  tab.click("Measure")
  tab.type("From, in seconds", "1")
  tab.press("tab")
  expect tab.texts(css(".readout dd"))[2] == "49.700 Hz at 5.1 s"
}

test "a missed reading is no witness to a jump, and fixes no arrival" {
  tab = page_of(
    150,
    (station, time) => swinging_trip(station, time) + pulse(time, 20.1, 20.2, F64.nan()),
  )
  expect tab.count(css(".place")) == 0 and figures(tab)[1] == "49.700 Hz"
  expect warnings(tab) == [
    "The figures are for the fall that began at 12:00:20.0, and count from then.",
    "Ayr, Bude, Crewe and Deal missed readings as it began, and may have been reached first.",
  ]

  // Whatever the others did as Ayr dipped, they didn't report it.
  other = page_of(60, (station, time) => {
    blank = if station == 0 {
      0.0
    } else {
      pulse(time, 20.0, 20.2, F64.nan()) + pulse(time, 22.0, 22.2, F64.nan())
    }

    pulse(time, 20.0, 20.2, -100.0) + blank
  })

  expect other.texts(css(".entry small")) == ["12:00:20 · Ayr only"]
}

test "a long gap in the search is warned of, on the page and in the findings" {
  tab = trip_with_ayr_blank(23.0, 28.0)
  note = "Ayr has a gap in its readings from 12:00:23.0, which may have moved the lowest point."
  expect warnings(tab) == [note] and figures(tab).size == 4
  expect findings(tab).get("Notes") == "{note} Gaps in the readings keep Ayr out of the fit."
}

test "a long gap that hides the recovery is warned of, on the page and in the findings" {
  tab = page_of(400, (_, time) => sag(time - 20.0) + pulse(time, 210.0, 350.0, F64.nan()))

  note = "Ayr has a gap in its readings from 12:03:30.0, which may have moved the recovery."
  expect warnings(tab).size == 4 and warnings(tab)[0] == note
  copies = ["Bude", "Crewe", "Deal"]
  originals = ["Ayr", "Ayr and Bude", "Ayr, Bude and Crewe"]
  alike = List.filled_by(
    3,
    i => "{copies[i]} has exactly the same readings as {originals[i]}, wherever both have one, so they may be one meter.",
  )
  expect findings(tab).get("Notes") == (warnings(tab) + alike).join(" ")
}

test "a long gap after the search and the recovery isn't warned of" {
  tab = trip_with_ayr_blank(120.0, 125.0)
  expect figures(tab) == trip_figures and tab.is_visible("−300 mHz, after 5.0 s")
  expect warnings(tab) == [] and findings(tab).get("Notes") == ""
}

test "a kick at the start of a trip is passed over, and the page and the findings say when" {
  tab = page_of(
    150,
    (station, time) => swinging_trip(station, time) + kick(station, time, 20.1, 20.2),
  )
  notes: List<Text> = ["A kick at 12:00:20.1 was passed over.", slope_kick]
  expect figures(tab) == trip_figures and tab.is_visible("−300 mHz, after 5.0 s")
  expect warnings(tab) == notes and tab.texts(css(".entry .size")) == ["−300 mHz"]
  expect tab.texts(css(".mark")) == ["Lowest 49.700 Hz", "Halfway back"]
  expect tab.texts(css(".place")) == ["=1", "=1", "=1", "=1"]
  row = findings(tab)
  expect measured(row) == "-60.0,1.00,49.700,5.0,yes,35.0,59.0"
    and row.get("Notes") == notes.join(" ")
}

test "a kick by itself is listed, but has no figures or size" {
  tab = page_of(150, (station, time) => kick(station, time, 20.1, 20.2))
  note = "This was only a kick, at 12:00:20.1, so there's no slope, lowest point or recovery."
  expect tab.texts(css(".entry strong, .entry small"))
    == ["Only a kick", "12:00:20 · 4 of 4 stations"]
  expect tab.count(css(".figure, .mark, .entry .size, line.slope")) == 0 and warnings(tab) == [note]
  expect tab.texts(css(".heading h2")) == ["Only a kick at 12:00:20.0"]
  expect tab.attribute("Go to disturbance 1", "data-tip") == "Only a kick at 12:00:20"
  row = findings(tab)
  expect measured(row) == ",,,,,," and row.get("Kind") == "Only a kick"
  expect row.get("Notes")
    == "{note} The readings can't fix an arrival at Ayr, Bude, Crewe and Deal."
}

test "a fall whose kick went up is named for the fall, and has its time and its arrivals" {
  (from, to) = each((20.0, 20.1), (20.1, 20.2), (12.0, 12.2))
  tab = page_of(150, (station, time) => swinging_trip(station, time) + pulse(time, from, to, 200.0))
  expect tab.texts(css(".entry strong, .entry small, .entry .size"))
    == ["Grid-wide fall", "12:00:20 · 4 of 4 stations", "−300 mHz"]
  expect tab.texts(css(".heading h2")) == ["Grid-wide fall at 12:00:20.0"]
  expect tab.has_text(css(".heading"), "4 of 4 stations fell together")
  expect tab.attribute("Go to disturbance 1", "data-tip") == "Grid-wide fall at 12:00:20"
  expect figures(tab) == trip_figures and tab.texts(css(".figures dt"))[1] == "Lowest point"
  expect tab.texts(css(".mark"))[0] == "Lowest 49.700 Hz"
  expect tab.texts(css(".place")) == ["=1", "=1", "=1", "=1"]
  kicked = "A kick at 12:00:{from.to_fixed(1)} was passed over."
  expect warnings(tab).join(" ") == if from < 20.0 { kicked } else { "{kicked} {slope_kick}" }
  row = findings(tab)
  expect row.values()[1..4] == ["12:00:20.000", "Grid-wide fall", "4 of 4 stations"]
  expect row.get("First arrival") == "Ayr, Bude, Crewe and Deal (tied)"
}

test "a kick well before a trip isn't where the figures count from" {
  tab = page_of(
    150,
    (station, time) => swinging_trip(station, time)
      + kick(station, time, 12.0, 12.2)
      + kick(station, time, 25.5, 25.6),
  )
  expect tab.texts(css(".heading h2")) == ["Grid-wide fall at 12:00:11.9"]
  expect figures(tab) == trip_figures and tab.is_visible("−300 mHz, after 5.0 s")
  expect warnings(tab) == [
    "Kicks at 12:00:12.0 and 12:00:25.5 were passed over. The figures are for the fall that began at 12:00:20.0, and count from then.",
  ]
  expect measured(findings(tab)) == "-60.0,1.00,49.700,5.0,yes,35.0,59.0"
}

test "the slope is unknown if a kick leaves too few readings" {
  tab = page_of(
    150,
    (station, time) => swinging_trip(station, time) + kick(station, time, 20.1, 20.3),
  )
  expect figures(tab) == trip_figures
  tab.type("Slope window", "0.5 s")
  expect figures(tab)[0] == "Unknown" and tab.has_text(css(".figures"), "too few readings remain")
  expect measured(findings(tab)) == ",0.50,49.700,5.0,yes,35.0,59.0"
}

test "a kick that's far larger at one station doesn't keep it out of the figures or the swings" {
  tab = page_of(150, (station, time) => {
    swinging_trip(station, time)
      + pulse(time, 20.1, 20.2, if station == 0 { -900.0 } else { -100.0 })
  })

  expect figures(tab) == trip_figures and tab.count(css(".left-out")) == 0
  expect tab.texts(css(".mode .sides")) == ["Ayr and Bude swing against Crewe and Deal."]
}

test "a kick that ends just as the fall begins doesn't count toward the slope" {
  recording = record(4, 150, (station, time) => {
    swinging_trip(station, time) + kick(station, time, 20.0, 20.2)
  }, rate: 5)

  tab = page_with(csv_of(Recording { ..recording, start_ms: 43_200_000 }))
  expect figures(tab) == trip_figures and tab.is_visible("−300 mHz, after 5.0 s")
  expect warnings(tab) == [
    "A kick at 12:00:20.0 was passed over. The figures are for the fall that began at 12:00:20.0, and count from then.",
    slope_kick,
  ]
  expect measured(findings(tab)) == "-60.0,1.00,49.700,5.0,yes,35.0,59.0"
}

test "a kick and two stations' gaps are all told of, on the page and in the findings" {
  tab = page_of(150, (station, time) => {
    blank = [pulse(time, 60.0, 61.0, F64.nan()), 0.0, pulse(time, 40.0, 40.3, F64.nan()), 0.0]
    swinging_trip(station, time) + kick(station, time, 20.1, 20.2) + blank[station]
  })

  notes: List<Text> = [
    "A kick at 12:00:20.1 was passed over.",
    slope_kick,
    "Ayr has a gap in its readings from 12:01:00.0, which may have moved the lowest point.",
    "Crewe has a gap in its readings from 12:00:40.0, which may have moved the lowest point.",
  ]
  expect warnings(tab) == notes
  expect findings(tab).get("Notes")
    == "{notes.join(" ")} Gaps in the readings keep Crewe out of the fit."
}

fn trip_with_dip(from: F64, through: F64) -> BrowserTab {
  page_of(
    150,
    (station, time) => swinging_trip(station, time) + pulse(time, from, through + 0.1, -100.0),
  )
}

test "a dip that's too long for a kick sets the figures, and is warned of" {
  tab = page_of(
    150,
    (station, time) => swinging_trip(station, time) + kick(station, time, 20.1, 20.4),
  )
  expect figures(tab)[..2] == ["+308.2 mHz/s", "49.532 Hz"]
  expect warnings(tab) == [
    slope_dip,
    lowest_dip,
    "Deal and Ayr were 600 mHz apart at the lowest point, at 49.782 Hz and 49.182 Hz, so a bad meter may have set it.",
  ]
  expect findings(tab).get("Notes") == warnings(tab).join(" ")
}

test "a brief dip is only held against the figures that it may have set" {
  (from, slope, lowest, note) = each(
    (20.1, "+21.8 mHz/s", "49.700 Hz", slope_dip),
    (25.0, "−60.0 mHz/s", "49.600 Hz", lowest_dip),
  )

  tab = trip_with_dip(from, from + 0.2)
  expect figures(tab)[..2] == [slope, lowest]
  expect warnings(tab) == [note] and findings(tab).get("Notes") == note
}

test "the warnings about the slope follow its window" {
  (through, note) = each((21.5, slope_dip), (21.3, slope_kick))
  tab = trip_with_dip(21.3, through)
  before = warnings(tab)
  expect not before.any(it => it.contains("slope"))
  tab.type("Slope window", "2 s")
  expect warnings(tab) == before + [note]
  expect findings(tab).get("Notes") == warnings(tab).join(" ")
}

test "if one of two meters freezes, the page and the findings say how far apart they were" {
  recording = record(
    2,
    150,
    (station, time) => trip(if station == 1 { min(time - 20.0, 2.0) } else { time - 20.0 }),
  )
  tab = page_with(csv_of(recording))
  note = "Bude and Ayr were 180 mHz apart at the lowest point, at 49.880 Hz and 49.700 Hz, so a bad meter may have set it."
  expect figures(tab)[1] == "49.790 Hz" and warnings(tab) == [note]
  expect findings(tab).get("Notes") == note
}
