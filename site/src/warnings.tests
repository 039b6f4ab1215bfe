// Whatever the page warns of about a disturbance has to be in its findings' Notes too.
import test_tabs { BrowserTab, css }
import ./fixtures { csv_of, findings, page_of, page_with, warnings }
import ./readings/signals { hiss, only_at, pulse, record, ringing, swinging_trip, trip }

with test_tabs

fn notes_of(tab: BrowserTab) -> Text { findings(tab).get("Notes") else panic("that's a column") }

test "the notes say that two stations with the same readings may be one meter" {
  tab = page_of(150, (station, time) => swinging_trip(if station == 1 { 0 } else { station }, time))
  expect tab.has_text(css(".notice"), "Bude has exactly the same readings as Ayr")
  expect notes_of(tab)
    == "Bude has exactly the same readings as Ayr, wherever both have one, so they may be one meter."
}

test "the notes say which stations the common frequency leaves out" {
  tab = page_of(
    150,
    (station, time) => swinging_trip(station, time)
      + only_at(station, 2, pulse(time, 40.0, 41.1, -900.0)),
  )
  expect notes_of(tab)
    == "The common frequency leaves out Crewe, which jumped by itself at 12:00:40.0."
}

test "if two bad meters have the sound ones left out, the notes say so" {
  tab = page_of(60, (station, time) => {
    F64(station)
      + trip(time - 20.0)
      + if station is 1 | 2 { pulse(time, 21.2, 24.2, -956.0) } else { 0.0 }
  })

  expect notes_of(tab).contains("leaves out Ayr, which hardly moved; and Deal, which hardly moved.")
}
