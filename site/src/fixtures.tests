// Files with answers that can be worked out by hand, for the page's tests.
import test_tabs { BrowserTab, css, open_tab, wait }
import ./readings/recording { Recording }
import ./readings/signals { only_at, pulse, record, ringing, trip }

pub fn csv_of(recording: Recording) -> Text {
  var text = "time,{recording.names(recording.every_station()).join(",")}\n"
  for sample in 0..recording.sample_count {
    cells = recording.stations.map(station => station.hertz(sample)?.to_fixed(6) else "")
    text.add("{recording.clock_at(sample)},{cells.join(",")}\n")
  }

  text
}

// Four stations from noon. At 12:00:20 they all fall at 60 mHz a second to 49.7 Hz, and climb back
// at 5 mHz a second. From two seconds in, Ayr and Bude swing against Crewe and Deal, with a period
// of 2.5 s. At 12:02:10, Crewe's meter spikes.
pub fn trip_file(damping: F64 = 0.0325) -> Text {
  recording = record(4, 150, (station, time) => {
    swing = [40.0, 20.0, -24.0, -36.0][station] * ringing(time - 22.0, 2.5, damping)
    trip(time - 20.0) + swing + only_at(station, 2, pulse(time, 130.0, 130.1, -60.0))
  })

  csv_of(Recording { ..recording, start_ms: 12 * 3_600_000 })
}

pub fn open_file(tab: BrowserTab, name: Str, text: Str) {
  tab.add_file(name, "text/csv", text.bytes)
  tab.drop_files(css(".page"), [name])
  wait(200ms)
}

pub fn page_with(text: Str) -> BrowserTab {
  tab = open_tab("/")
  open_file(tab, "noon.csv", text)
  tab
}
