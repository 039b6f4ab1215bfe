// The two files that the page offers: its findings, and the readings round one disturbance.
import csv
import ./analysis/decay { Finding }
import ./analysis/fall { Fall, first_slope }
import ./analysis/disturbances { Disturbance }
import ./analysis/power { is_sound, power_lost }
import ./analysis/ranking { first_stations }
import ./analysis/regional { region_figures }
import ./analysis/sighting { Threshold }
import ./analysis/study { Study }
import ./analysis/swings { Mode }
import ./analysis/trace { Line, Point }
import ./readings/recording { Recording, clock }
import ./readings/roster { Region, total_inertia }
import ./warnings { Context, every_warning }
import ./wording

const excerpt_lead_seconds = 30

// With regions, theirs come after these. The Notes are always last.
const columns: List<Text> = [
  "Number",
  "Time",
  "Kind",
  "Seen at",
  "Initial slope (mHz/s)",
  "Slope window (s)",
  "Extreme (Hz)",
  "Extreme after (s)",
  "Seen to turn",
  "Halfway back (s)",
  "90% back (s)",
  "First arrival",
  "Swing period (s)",
  "Damping ratio (%)",
  "Damping from (%)",
  "Damping to (%)",
  "Decay",
  "Sides",
]

const fall_column_count = 7
const swing_column_count = 6

fn heading_for(regions: [Region]) -> List<Text> {
  claim result.size == columns.size + region_column_count(regions) + 1 and result.last() == "Notes"
  claim result[..columns.size] == columns
  claim if not regions.is_empty() { result[columns.size + 1] == "Power lost (MW)" }

  var all: List<Text> = columns
  if not regions.is_empty() { all.append(["Inertia (GW s)", "Power lost (MW)"]) }
  for it in regions {
    all.append(["{it.name} slope (mHz/s)", "{it.name} extreme (Hz)"])
  }

  all.push("Notes")
  all
}

fn region_column_count(regions: [Region]) -> Size {
  if regions.is_empty() { 0 } else { 2 + 2 * regions.size }
}

// The studies were made with these same `regions`.
pub fn findings_csv(
  recording: Recording,
  disturbances: [Disturbance],
  studies: Map<Int, Study>,
  threshold: Threshold,
  slope_samples: Int,
  regions: [Region] = [],
) -> Text {
  context = Context(recording, threshold, slope_samples)
  var out = csv.Writer.for_people(',')
  out.write_row(heading_for(regions))
  for disturbance in disturbances {
    for row in rows_of(recording, disturbance, studies.get(disturbance.id), context, regions) {
      out.write_row(row)
    }
  }

  out.take_text()
}

// A row for each swing, or one for a disturbance that has none.
fn rows_of(
  recording: Recording,
  disturbance: Disturbance,
  found: read Study?,
  context: Context,
  regions: [Region],
) -> List<List<Text>> {
  claim result.size >= 1 and every row in result { row.size == heading_for(regions).size }
  claim every row in result {
    is_under(
      row,
      "Kind",
      if found is some(it) { wording.title(it) } else { wording.kind(disturbance.sighting) },
    )
  }

  claim if found is some(it) {
    every row in result { is_under(row, "First arrival", first_arrival(recording, it)) }
  }

  claim if found is some(it) {
    every i, mode in it.modes() {
      i < result.size and gives_decay(result[i], mode.verdict.finding)
    }
  }

  claim if found is some(it) {
    every row in result {
      heading_for(regions).last() == "Notes"
        and row.last() is some(cell)
        and every gap in it.gaps { warnings.tells_of(cell, recording, gap) }
    }
  }

  claim every row in result {
    row.last() is some(cell)
      and every warning in every_warning(recording, disturbance, found, context) {
        cell.contains(warning)
      }
  }

  // The cell for the power lost is blank unless the slope is sound.
  claim if not regions.is_empty() {
    every row in result {
      heading_for(regions)[columns.size + 1] == "Power lost (MW)"
        and has_sound_power(row[columns.size + 1], recording, found, context.slope_samples)
    }
  }

  var cells = disturbance_cells(recording, disturbance, found)
  cells.append(
    fall_cells(recording, found, context.slope_samples) else List.filled(fall_column_count, "")
  )
  cells.push(if found is some(it) { first_arrival(recording, it) } else { "" })
  own = region_cells(recording, found, context.slope_samples, regions)
  notes = notes_cell(recording, disturbance, found, context)
  modes = found?.modes() else []
  if modes.is_empty() {
    return [row_of(cells, List.filled(swing_column_count, ""), own, notes)]
  }

  modes.map(mode => row_of(cells, swing_cells(recording, mode, regions), own, notes))
}

fn row_of(first: [Text], swing: [Text], own: [Text], notes: Str) -> List<Text> {
  proved require first.size == 12 and swing.size == swing_column_count
  claim result.size == columns.size + own.size + 1 and result.last() == notes
  claim result[2] == first[2] and result[11] == first[11]
  claim every i in 13..17 { result[i] == swing[i - 12] }
  claim if own.size >= 2 { result[columns.size + 1] == own[1] }

  var row: List<Text> = first + swing + own
  row.push(notes)
  row
}

spec fn has_sound_power(
  cell: Str,
  recording: Recording,
  found: read Study?,
  slope_samples: Int,
) -> Bool {
  cell == "" or (found is some(it) and is_sound(it, slope_samples, recording.rate))
}

spec fn is_under(row: [Text], column: Str, cell: Str) -> Bool {
  any i in 0..min(row.size, columns.size) { columns[i] == column and row[i] == cell }
}

// A withheld decay has no figure, range or verdict, and a range that spans 5% is never judged.
spec fn gives_decay(row: [Text], finding: Finding) -> Bool {
  match finding {
    :withheld(_) => is_under(row, "Damping ratio (%)", "")
      and is_under(row, "Damping from (%)", "")
      and is_under(row, "Damping to (%)", "")
      and is_under(row, "Decay", "Decay not quoted")
    :quoted(it) => is_under(row, "Damping from (%)", wording.percent(it.low_permille))
      and is_under(row, "Damping to (%)", wording.percent(it.high_permille))
      and is_under(row, "Decay", wording.pace(it.pace()))
      and if it.low_permille < 50 <= it.high_permille {
        is_under(row, "Decay", "Too close to call")
      }
  }
}

fn disturbance_cells(
  recording: Recording,
  disturbance: Disturbance,
  found: read Study?,
) -> List<Text> {
  claim result.size == 4
    and result[2]
      == if found is some(it) { wording.title(it) } else { wording.kind(disturbance.sighting) }

  label = wording.Label(recording, disturbance, found)
  ["{disturbance.id + 1}", timestamp(recording, label.listed_at), label.title, label.seen_at]
}

fn fall_cells(recording: Recording, maybe: read Study?, slope_samples: Int) -> List<Text>? {
  claim if result is some(cells) { cells.size == fall_column_count }

  found = try maybe
  it = try found.fall
  [
    slope_cell(recording, first_slope(found.common, it.onset, slope_samples)),
    recording.seconds_in(slope_samples).to_fixed(2),
    it.extreme.hertz.to_fixed(3),
    seconds_to(recording, it, it.extreme),
    if it.is_cut_short { "no" } else { "yes" },
    seconds_to(recording, it, it.half_back),
    seconds_to(recording, it, it.nine_tenths_back),
  ]
}

fn slope_cell(recording: Recording, slope: Line?) -> Text {
  slope.map(it => (1000.0 * it.hertz_per_second(recording.rate)).to_fixed(1)) else ""
}

// They're blank for a disturbance that has no figures.
fn region_cells(
  recording: Recording,
  maybe: read Study?,
  slope_samples: Int,
  regions: [Region],
) -> List<Text> {
  claim result.size == region_column_count(regions)
  claim if not regions.is_empty() { has_sound_power(result[1], recording, maybe, slope_samples) }

  blanks = List<Text>.filled(region_column_count(regions), "")
  found = maybe else return blanks
  lost = power_lost(recording, found, slope_samples) else return blanks
  figures = region_figures(found, slope_samples)
  if figures.size != regions.size { panic("a study is made again when the regions change") }
  var cells: List<Text> = [
    wording.inertia(total_inertia(regions)),
    if lost is :quoted(megawatts) { "{megawatts}" } else { "" },
  ]

  for it in figures {
    cells.append([slope_cell(recording, it.slope), it.extreme?.hertz.to_fixed(3) else ""])
  }

  cells
}

fn first_arrival(recording: Recording, found: Study) -> Text {
  spec rows = found.arrivals
  spec is_tied = rows.size >= 2 and rows[1].arrival.sample - rows[0].arrival.sample <= 1

  // The harm to rule out: a station is given as the first, though another was within a sample.
  claim every row in rows {
    if row.arrival.sample - rows[0].arrival.sample <= 1 {
      result.contains(recording.stations[row.arrival.station].name)
    }
  }

  claim if is_tied { result.ends_with(" (tied)") }
  claim if rows.size >= 1 and not is_tied {
    result == recording.stations[rows[0].arrival.station].name
  }

  first = recording.names(first_stations(found.arrivals))
  if first.size > 1 { "{wording.list(first)} (tied)" } else { wording.list(first) }
}

fn seconds_to(recording: Recording, fall: Fall, point: Point?) -> Text {
  point.map(it => recording.seconds_in(it.sample - fall.onset).to_fixed(1)) else ""
}

fn swing_cells(recording: Recording, mode: Mode, regions: [Region]) -> List<Text> {
  decay = mode.verdict.decay()
  [
    mode.period_seconds.to_fixed(2),
    decay.map(it => wording.percent(it.damping_permille)) else "",
    decay.map(it => wording.percent(it.low_permille)) else "",
    decay.map(it => wording.percent(it.high_permille)) else "",
    wording.pace(decay?.pace()),
    wording.sides(recording, mode, regions),
  ]
}

fn notes_cell(
  recording: Recording,
  disturbance: Disturbance,
  found: read Study?,
  context: Context,
) -> Text {
  claim every warning in every_warning(recording, disturbance, found, context) {
    result.contains(warning)
  }

  claim if found is some(it) {
    every gap in it.gaps { warnings.tells_of(result, recording, gap) }
  }

  every_warning(recording, disturbance, found, context).join(" ")
}

// The page can open this again, so it's also an example of the format.
pub fn readings_csv(recording: Recording, found: Study) -> Text {
  var out = csv.Writer.for_people(',')
  heading: List<Text> = ["Time"]
  out.write_row(heading + recording.names(recording.every_station()))
  for sample in max(
    found.listed_at - excerpt_lead_seconds * recording.rate,
    0,
  )..found.common.end() {
    out.write_cell(timestamp(recording, sample))
    for station in recording.stations { out.write_cell(station.hertz(sample)?.to_fixed(6) else "") }
    out.end_row()
  }

  out.take_text()
}

fn timestamp(recording: Recording, sample: Int) -> Text {
  ms = recording.ms_at(sample)
  day = recording.date?.plus_days(ms / 86_400_000) else return clock(ms, 3)
  "{day} {clock(ms, 3)}"
}
