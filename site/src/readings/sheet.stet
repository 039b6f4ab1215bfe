// Reads one CSV file: a column of times, and then a column of frequencies for each station.
import csv
import time
import unicode
import ./recording { Station, missed, to_reading }

// Anything outside this isn't the frequency of a running grid, at either 50 or 60 Hz.
const lowest_hertz = 40.0
const highest_hertz = 70.0

// A grid spends most of its time this near to 50 or 60 Hz, and a voltage such as 66 kV doesn't.
const usual_hertz_off = 3.0

// A plain number this large is a Unix time, in seconds or else in milliseconds.
pub const earliest_unix_seconds = 1e8
const earliest_unix_ms = 1e11
const latest_seconds = 1e10

pub const seconds_per_day = 86_400.0

// Rows that come oldest first may still be this far out of order.
const most_disorder_seconds = 3600.0

// A file with one column that's called one of these is named for its station instead.
const unhelpful_names: List<Text> = [
  "f", "freq", "frequency", "hz", "value", "frequency (hz)", "frequency_hz",
]

// Why a file can't be used, in words for the analyst.
pub data Unreadable { message: Text }

// Each station has a reading for every row. `notes` tells of what was left out.
pub data Sheet {
  name: Text,
  seconds: List<F64> = [],
  has_times_of_day: Bool = false,
  lines: List<Int> = [],
  stations: List<Station> = [],
  notes: List<Text> = [],
}

// `usual` counts the frequencies that were near 50 or 60 Hz, and `strays` the cells that held
// something other than a frequency.
data Column { station: Station, frequencies: Int = 0, usual: Int = 0, strays: Int = 0 }

pub fn read_sheet(name: Str, text: Str) -> Sheet fails Unreadable {
  read_rows(name, text) catch csv.ParseError(error) {
    fail Unreadable { message: "{name} can't be read as CSV: {error}." }
  }
}

fn read_rows(name: Str, text: Str) -> Sheet {
  var reader = csv.reader(text, csv.guess_separator(text))
  if not reader.next() { fail Unreadable { message: "{name} is empty." } }
  var columns = columns_named(name, reader.row)
  var sheet = Sheet { name }
  while reader.next() {
    if reader.row.all(cell => cell.is_blank()) { continue }
    if reader.row.size != columns.size + 1 {
      fail problem_at(
        name,
        reader.line,
        "it has {reader.row.size.with_noun("cell", "cells")}, and the heading has {columns.size + 1}",
      )
    }

    sheet.add_time(reader.row[0].trim(), reader.line)
    for position, edit column in columns { column.add(reader.row[position + 1].trim()) }
  }

  if sheet.seconds.size < 2 {
    fail Unreadable { message: "{name} has fewer than two rows of readings." }
  }

  for column in take columns { sheet.keep_if_frequency(column) }
  if sheet.stations.is_empty() {
    fail Unreadable { message: "{name} has no column of frequencies in hertz, such as 49.987." }
  }

  sheet
}

pub fn problem_at(name: Str, line: Int, problem: Str) -> Unreadable {
  Unreadable { message: "{name}, line {line.with_commas()}: {problem}." }
}

fn columns_named(file_name: Str, heading: [Text]) -> List<Column> {
  if heading.size < 2 or parse_seconds(heading[0].trim()) is not none {
    fail Unreadable {
      message: "{file_name} has to begin with a heading, such as \"time,North,South\".",
    }
  }

  names = List.filled_by(heading.size - 1, i => station_name(file_name, heading, i + 1))
  for position, name in names {
    if names[..position].any(other => is_same_name(other, name)) {
      fail Unreadable { message: "{file_name} has two columns called {name}." }
    }
  }

  names.map(name => Column { station: Station { name, readings: [] } })
}

pub fn is_same_name(a: Str, b: Str) -> Bool { unicode.lower(a) == unicode.lower(b) }

fn station_name(file_name: Str, heading: [Text], column: Size) -> Text {
  name = unicode.trim(heading[column])
  if heading.size == 2 and unhelpful_names.has(name.lower_ascii()) {
    return file_name.cut_last('.').0
  }

  if name.is_empty() { "Column {column + 1}" } else { name }
}

fn Sheet.add_time(edit self, cell: Str, line: Int) {
  var seconds = parse_seconds(cell) else fail problem_at(
    @name,
    line,
    "\"{cell.first_bytes(40)}\" isn't a time such as 2027-01-09 14:05:09.1, 14:05:09.1 or 12.5",
  )

  if is_time_of_day(cell) {
    seconds = @on_its_day(seconds)
    @has_times_of_day = true
  }

  @seconds.push(seconds)
  @lines.push(line)
}

// A time of day has no date, so it goes on the day that's nearest to the row before. But only rows
// that come newest first go far back past a midnight.
fn Sheet.on_its_day(self, time_of_day: F64) -> F64 {
  previous = @seconds.last() else return time_of_day
  day = ((previous - time_of_day) / seconds_per_day).round()
  nearest = time_of_day + day * seconds_per_day
  is_newest_first = @seconds.size >= 2 and previous < @seconds[@seconds.size - 2]
  goes_back = day < day_of(previous) and previous - nearest > most_disorder_seconds
  if goes_back and not is_newest_first { nearest + seconds_per_day } else { nearest }
}

pub fn day_of(seconds: F64) -> F64 { (seconds / seconds_per_day).floor() }

fn is_time_of_day(cell: Str) -> Bool { cell.size > 2 and (cell[1] == ':' or cell[2] == ':') }

// A time with no zone is taken as it's written.
fn parse_seconds(cell: Str) -> F64? {
  if is_time_of_day(cell) { return seconds_since_midnight(cell) }
  if not cell.has(':') {
    number = try parse_number(cell)
    seconds = if number >= earliest_unix_ms { number / 1000.0 } else { number }
    return if seconds.abs() < latest_seconds { seconds } else { none }
  }

  stamp = cell.replace(" ", "T")
  moment = time.parse(stamp) else try time.parse(stamp + "Z")
  F64(moment.ms()) / 1000.0
}

fn seconds_since_midnight(cell: Str) -> F64? {
  (hours_text, some(rest)) = cell.cut(':') else return none
  (minutes_text, some(seconds_text)) = rest.cut(':') else return none
  (hours, minutes) = (try hours_text.to_int(), try minutes_text.to_int())
  seconds = try parse_number(seconds_text)
  if not (0 <= hours < 24 and 0 <= minutes < 60 and 0.0 <= seconds < 60.0) { return none }
  F64(hours * 3600 + minutes * 60) + seconds
}

fn parse_number(cell: Str) -> F64? {
  if cell.has(',') { cell.replace(",", ".").to_float() } else { cell.to_float() }
}

fn Column.add(edit self, cell: Str) {
  number = parse_number(cell)
  if number is some(hertz) and lowest_hertz <= hertz <= highest_hertz {
    @station.readings.push(to_reading(hertz))
    @frequencies += 1
    if min((hertz - 50.0).abs(), (hertz - 60.0).abs()) <= usual_hertz_off { @usual += 1 }
    return
  }

  @station.readings.push(missed)
  is_marked_missing =
    number == 0.0 or cell.lower_ascii() is "" | "nan" | "na" | "n/a" | "null" | "-"
  if not is_marked_missing { @strays += 1 }
}

// Exports often have other columns too, such as a voltage, an angle or a status.
fn Sheet.keep_if_frequency(edit self, take column: Column) {
  name = column.station.name
  if 2 * column.usual <= column.frequencies + column.strays {
    @notes.push("{name} doesn't hold frequencies, so it's left out.")
    return
  }

  if column.strays > 0 {
    @notes.push(
      "{name} has {column.strays.with_noun("cell", "cells")} with no frequency from 40 to 70 Hz, taken as missed."
    )
  }

  @stations.push(column.station)
}
