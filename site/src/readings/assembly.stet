// Puts the rows of one or more files onto a single clock, as a recording.
import time
import ./copies { is_copy }
import ./recording { Rate, Recording, Station, fastest_rate, missed, slowest_rate }
import ./sheet {
  Sheet, Unreadable, day_of, earliest_unix_seconds, is_same_name, problem_at, seconds_per_day,
}

// These keep the charts legible, and the readings within about 200 MB.
pub const most_stations = 24
const most_readings = 50_000_000

// `notes` tells the analyst of anything that was left out or looks wrong.
pub data Assembled { recording: Recording, notes: List<Text> }

// Columns that have the same name are one station, so a day may come as a file for each hour.
pub fn assemble(sheets: [Sheet]) -> Assembled fails Unreadable {
  rate = shared_rate(sheets)
  extents = extents_of(sheets)
  start = extents.map(it => it.first + it.shift).min() else 0.0
  end = extents.map(it => it.last + it.shift).max() else 0.0
  sample_count = (extents.map(it => it.sample_at(it.last, start, rate)).max() else 0) + 1
  names = station_names(sheets)
  check_size(names.size, sample_count, end - start)

  var stations = names.map(name => Station { name, readings: List.filled(sample_count, missed) })
  for position, sheet in sheets { place(edit stations, sheet, extents[position], start, rate) }

  notes = sheets.flat_map(sheet => sheet.notes) + copies_among(stations)
  nominal_hertz = shared_nominal(stations)
  ms = (start * 1000.0).round().to_int_clamped()
  date = if start >= earliest_unix_seconds {
    Moment.checked_from_ms(ms).map(it => time.date(it))
  } else {
    none
  }

  start_ms = ms.floor_mod(86_400_000)
  Assembled {
    recording: Recording { stations, sample_count, rate, nominal_hertz, date, start_ms },
    notes,
  }
}

// A file's earliest and latest times, and the whole days that it's moved by, in seconds.
data Extent { first: F64, last: F64, shift: F64 = 0.0 }

// Files with only times of day are taken to begin on the same day. But if one runs across midnight,
// another is moved a day if the two then mostly overlap.
fn extents_of(sheets: [Sheet]) -> List<Extent> {
  own = sheets.map(it => Extent {
    first: it.seconds.min() else 0.0,
    last: it.seconds.max() else 0.0,
  })

  if not sheets.all(sheet => sheet.has_times_of_day) { return own }
  overnight =
    own.filter(it => day_of(it.first) != day_of(it.last)).max_by(it => it.length()) else return own
  own.map(extent => {
    days = [0.0, 1.0, -1.0].map(day => Extent { ..extent, shift: day * seconds_per_day })
    days.first_where(it => it.mostly_overlaps(overnight)) else extent
  })
}

fn Extent.length(self) -> F64 { @last - @first }

fn Extent.mostly_overlaps(self, other: Extent) -> Bool {
  shared = min(@last + @shift, other.last) - max(@first + @shift, other.first)
  2.0 * shared > min(@length(), other.length())
}

// A file's earliest row goes to the nearest sample, and the rest are counted from that row. If each
// were rounded by itself, a clock that's half a sample off would put two rows on one sample.
fn Extent.sample_at(self, seconds: F64, start: F64, rate: Rate) -> Size {
  // Whichever way floats have rounded an exact half, it goes up.
  earliest = ((@first + @shift - start) * F64(rate) + 0.0005).round()
  (earliest + ((seconds - @first) * F64(rate)).round()).to_int_clamped(0, 1 << 50)
}

fn shared_rate(sheets: [Sheet]) -> Rate {
  first = sheets.first() else fail Unreadable { message: "There's no file to read." }
  rate = rate_of(first)
  for sheet in sheets[1..] {
    other = rate_of(sheet)
    if other != rate {
      fail Unreadable {
        message: "{first.name} has {rate} readings a second and {sheet.name} has {other}. They have to match.",
      }
    }
  }

  rate
}

// Times are often rounded, so that 30 a second comes as steps of 33 and 34 ms. This averages the
// steps that are near the middle one, which also leaves out the gaps.
fn rate_of(sheet: Sheet) -> Rate {
  steps =
    List.filled_by(sheet.seconds.size - 1, i => (sheet.seconds[i + 1] - sheet.seconds[i]).abs())
  some_steps = steps[..min(steps.size, 10_000)].sorted_by(step => step)
  middle = some_steps[(some_steps.size - 1) / 2]
  if middle == 0.0 {
    fail Unreadable {
      message: "{sheet.name} has several rows for each time. It needs one row for each, with the fraction of a second, and a column for each station.",
    }
  }

  usual = steps.filter(step => 0.6 * middle < step < 1.4 * middle)
  measured = F64(usual.size) / usual.sum()
  whole = measured.round()
  if Rate.of(whole.to_int_clamped()) is some(rate) and measured.is_near(whole, 0.01 * whole) {
    return rate
  }

  fail Unreadable {
    message: "{sheet.name} has a reading every {(1.0 / measured).round_to(4)} s. Following a swing takes a whole number of readings a second, from {slowest_rate} to {fastest_rate}.",
  }
}

fn station_names(sheets: [Sheet]) -> List<Text> {
  var names = List<Text>()
  for sheet in sheets {
    for station in sheet.stations {
      if not names.any(name => is_same_name(name, station.name)) { names.push(station.name) }
    }
  }

  names
}

fn check_size(station_count: Size, sample_count: Size, seconds: F64) {
  if station_count > most_stations {
    fail Unreadable {
      message: "That's {station_count} stations, and the page can show {most_stations}.",
    }
  }

  if sample_count > most_readings / max(station_count, 1) {
    hours = (seconds / 3600.0).round().to_int_clamped().with_commas()
    fail Unreadable {
      message: "The times span {hours} hours, which is over {most_readings.with_commas()} readings. Check for a wrong date, or open a shorter stretch.",
    }
  }
}

// Two readings that disagree about a sample are refused, since picking one would be a guess.
fn place(edit stations: List<Station>, sheet: Sheet, extent: Extent, start: F64, rate: Rate) {
  for column in sheet.stations {
    position = stations.find_where(it => is_same_name(it.name, column.name))
      else panic("every column was named")
    edit readings = stations[position].readings
    for row, reading in column.readings {
      if reading == missed { continue }
      sample = extent.sample_at(sheet.seconds[row], start, rate)
      if readings[sample] != missed and readings[sample] != reading {
        fail problem_at(
          sheet.name,
          sheet.lines[row],
          "{column.name} already has a different reading for this time",
        )
      }

      readings[sample] = reading
    }
  }
}

fn copies_among(stations: [Station]) -> List<Text> {
  var notes = List<Text>()
  for position, station in stations {
    original = stations[..position].first_where(it => is_copy(it, station)) else continue
    notes.push(
      "{station.name} has exactly the same readings as {original.name}, wherever both have one. If they're one meter, its jumps will look shared."
    )
  }

  notes
}

fn shared_nominal(stations: [Station]) -> F64 {
  on_sixty = stations.filter(is_on_sixty)
  if on_sixty.is_empty() { return 50.0 }
  on_fifty = stations.first_where(station => not is_on_sixty(station)) else return 60.0
  fail Unreadable {
    message: "{on_fifty.name} is near 50 Hz and {on_sixty[0].name} is near 60 Hz, so they aren't on one grid.",
  }
}

fn is_on_sixty(station: Station) -> Bool {
  station.readings.count(it => it >= 55_000_000) * 2 > station.readings.count(it => it != missed)
}
