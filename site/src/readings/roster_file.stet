// Reads and writes the regions as CSV, with a row for each station.
import csv
import ./roster { Entry, Refusal, Roster, key_of }
import ./sheet { Unreadable, problem_at }

const heading: List<Text> = ["station", "region", "inertia"]

pub fn read_roster(name: Str, text: Str) -> Roster fails Unreadable {
  read_rows(name, text) catch csv.ParseError(error) {
    fail Unreadable { message: "{name} can't be read as CSV: {error}." }
  }
}

fn read_rows(name: Str, text: Str) -> Roster {
  var reader = csv.reader(text, csv.guess_separator(text))
  if not reader.next() or reader.row.map(cell => key_of(cell)) != heading {
    fail Unreadable { message: "{name} has to begin with the heading \"{heading.join(",")}\"." }
  }

  var read = Roster()
  while reader.next() {
    if reader.row.all(cell => cell.is_blank()) { continue }
    read.add(entry_in(reader.row)) catch refusal {
      fail problem_at(name, reader.line, refusal.problem)
    }
  }

  if read.is_empty() { fail Unreadable { message: "{name} has no stations." } }
  read
}

fn entry_in(row: [Text]) -> Entry {
  [station, region, inertia] = row else fail Refusal {
    problem: "it has {row.size.with_noun("cell", "cells")}, and the heading has {heading.size}",
  }

  Entry.read(csv.unescape_formula(station), csv.unescape_formula(region), inertia)
}

pub fn roster_csv(given: Roster) -> Text {
  var out = csv.Writer.for_people(',')
  out.write_row(heading)
  for _, entry in given.entries {
    out.write_row([entry.station, entry.region, "{entry.inertia}"])
  }

  out.take_text()
}
