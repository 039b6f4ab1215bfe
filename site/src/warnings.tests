// Whatever the page warns of about a disturbance has to be in its findings' Notes too.
import random
import test_tabs { BrowserTab, css }
import ./fixtures { findings, open_regions, page_of }
import ./readings/signals { hiss, only_at, pulse, ringing, swinging_trip, three_and_one, trip }

with test_tabs

fn notes_of(tab: BrowserTab) -> Text { findings(tab).get("Notes") else panic("that's a column") }

test "the notes say that two stations with the same readings may be one meter" {
  tab = page_of(150, (station, time) => swinging_trip(if station == 1 { 0 } else { station }, time))
  expect tab.has_text(css(".notice"), "Bude has exactly the same readings as Ayr")
  expect notes_of(tab)
    == "Bude has exactly the same readings as Ayr, wherever both have one, so they may be one meter."
}

test "any two that saw it and may be one meter are named, and two that didn't aren't" {
  // Crewe and Deal keep to a slow wave of their own.
  tab = page_of(150, (station, time) => {
    if station >= 2 { return 3.0 * (time / 9.0).sin() }
    trip(time - 20.0)
  })

  expect tab.has_text(css(".notice"), "Deal has exactly the same readings as Crewe")
  expect notes_of(tab).contains("Bude has exactly")
    and not notes_of(tab).contains("Deal has exactly")
}

test "two copies that saw it are named, though the first of their kind missed it" {
  tab = page_of(150, (station, time) => {
    trip(time - 20.0)
      + only_at(station, 0, pulse(time, 15.0, 30.0, F64.nan()))
      + only_at(station, 3, 1.0)
  })

  expect notes_of(tab).contains("Crewe has exactly the same readings as Bude, wherever")
}

test "the notes say which stations the common frequency leaves out" {
  tab = page_of(
    150,
    (station, time) => swinging_trip(station, time)
      + only_at(station, 2, pulse(time, 40.0, 41.1, -900.0)),
  )
  expect notes_of(tab)
    == "The common frequency leaves out Crewe, which jumped by itself at 12:00:40.0."
}

test "if two bad meters have the sound ones left out, the notes say so" {
  tab = page_of(60, (station, time) => {
    F64(station)
      + trip(time - 20.0)
      + if station is 1 | 2 { pulse(time, 21.2, 24.2, -956.0) } else { 0.0 }
  })

  expect notes_of(tab).contains("leaves out Ayr, which hardly moved; and Deal, which hardly moved.")
}

// The page's warnings about the selected disturbance, wherever they are. One that's only a phrase
// beside a figure is cut down to the words that the notes have to share.
fn shown(tab: BrowserTab) -> List<Text> {
  sentences = tab.texts(css("main .warning:not(.badge), main .left-out, main .footnote"))
    .map(it => it.replace("So far. ", ""))
  screen = tab.screen()
  phrases: List<Text> = [
    "too few readings remain",
    "readings are missing",
    "out of the fit",
    "There aren't enough unbroken readings",
    "too poor to quote a decay",
    "may be chance",
    "exactly the same readings",
    "nothing bears it out",
    "may be the meter",
  ]

  sentences + phrases.filter(it => screen.contains(it))
}

type Trouble =
  | spike
  | frozen
  | copied
  | gap
  | blank_start
  | blank_before
  | blank_slope
  | blank_swings
  | kick
  | dip
  | chained_ties
  | second_shock
  | cut_short
  | noise
  | alone
  | unwitnessed

fn troubled(station: Int, time: F64, troubles: [Trouble]) -> F64 {
  source = if troubles.has(:copied) and station == 1 { 0 } else { station }
  late = if troubles.has(:chained_ties) { 0.1 * F64(source) } else { 0.0 }
  sound = swinging_trip(source, time - late) + F64(source)
  sound + troubles.sum(trouble => match trouble {
    :spike => only_at(station, 2, pulse(time, 40.0, 41.1, -900.0))
    :frozen => only_at(station, 3, -sound)
    :gap => only_at(station, 2, pulse(time, 30.0, 35.0, F64.nan()))
    :blank_start => pulse(time, 20.1, 20.5, F64.nan())
    :blank_before => pulse(time, 19.0, 20.9, F64.nan())
    :blank_slope => pulse(time, 20.6, 21.0, F64.nan())
    :blank_swings => pulse(time, 23.0, 24.0, F64.nan())
    :kick => pulse(time, 20.6, 20.8, 200.0)
    :dip => pulse(time, 25.0, 25.3, -100.0)
    :second_shock => [40.0, 20.0, -24.0, -36.0][source] * ringing(time - 38.0, 2.5, 0.03)
    :cut_short => pulse(time, 24.0, 100.0, F64.nan())
    :noise => 3.0 * hiss(source, time)
    :alone => if station == 0 { 0.0 } else { F64(station) - sound }
    :unwitnessed => if station == 0 { 0.0 } else { F64.nan() }
    :copied | :chained_ties => 0.0
  })
}

fn expect_all_noted(troubles: [Trouble], regions: Str? = none) -> Int {
  tab = page_of(70, (station, time) => troubled(station, time, troubles))
  if regions is some(text) { open_regions(tab, text) }
  tab.type("Smallest jump", "20 mHz in 2 s")
  if tab.count(css(".entry")) == 0 { return 0 }
  while not tab.is_disabled("Previous disturbance") { tab.click("Previous disturbance") }
  (warned, notes) = (shown(tab), notes_of(tab))
  expect warned.filter(it => not notes.contains(it)) == []
  warned.size
}

test "each trouble brings a warning, and every warning on the page is in the notes" {
  set_time_limit(300s)
  expect expect_all_noted([Trouble.all[each(0..Trouble.all.size)]]) > 0
}

test "with regions too, every warning that a trouble brings is in the notes" {
  set_time_limit(300s)
  trouble = Trouble.all[each(0..Trouble.all.size)]

  // The frozen meter is South's only one, so the trip is only grid-wide if South is light.
  regions = three_and_one.replace("200", if trouble == :frozen { "50" } else { "200" })
  expect expect_all_noted([trouble], regions: regions) > 0
}

test "a heavy region's frozen meter makes a trip regional, with no figures to warn of" {
  tab = page_of(70, (station, time) => troubled(station, time, [:frozen]))
  open_regions(tab)
  expect tab.texts(css(".entry strong")) == ["Regional disturbance"]
  expect tab.count(css(".figure")) == 0 and shown(tab) == [] and notes_of(tab) == ""
}

test "whatever troubles come together, every warning on the page is in the notes" {
  set_time_limit(300s)

  // Another trouble could keep a copy from seeing the disturbance, and it then has no place there.
  others = Trouble.all.filter(it => it != :copied)
  position = each(0..others.size)
  var rng = random.new(position)
  _ = expect_all_noted(rng.sample(others, 2) + [others[position]])
}
