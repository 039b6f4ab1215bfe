import ./recording { clock }
import ./sheet { read_sheet }

fn assembled(texts: [Str]) -> Assembled {
  var sheets = List<Sheet>()
  for position, text in texts { sheets.push(read_sheet("{position + 1}.csv", text)) }
  assemble(sheets)
}

fn refusal(texts: [Str]) -> Text {
  _ = assembled(texts) catch problem { return problem.message }
  "It was accepted."
}

fn hertz_in(recording: Recording, station: Int) -> List<F64> {
  List.filled_by(
    recording.sample_count,
    sample => recording.stations[station].hertz(sample) else 0.0,
  )
}

test "a missing row leaves a gap, and rows may come in any order" {
  recording = assembled(["t,Ayr\n5.4,50.4\n5.3,50.3\n5.1,50.1\n5.0,50\n"]).recording
  expect hertz_in(recording, 0) == [50.0, 50.1, 0.0, 50.3, 50.4]
  expect recording.rate == 10 and recording.clock_at(0) == "00:00:05.0" and recording.date is none
}

test "times rounded to a millisecond keep their rate across a long gap" {
  rate = each(30, 60, 120, 240)
  var text = "t,Ayr\n"
  for sample in 0..200 { text.add("{(F64(sample) / F64(rate)).to_fixed(3)},60\n") }
  recording = assembled([text + "100.000,60.5\n"]).recording
  expect recording.rate == rate and recording.nominal_hertz == 60.0
  expect recording.stations[0].hertz(100 * rate) == 60.5
}

test "files are lined up by their times, and a station may run on into another file" {
  recording = assembled([
    "t,Ayr\n2027-01-09 12:00:00.1,50.1\n2027-01-09 12:00:00.2,50.2\n",
    "t,Bude,AYR\n2027-01-09 12:00:00.2,49.2,\n2027-01-09 12:00:00.3,49.3,50.3\n",
  ]).recording

  expect recording.names([0, 1]) == ["Ayr", "Bude"]
  expect hertz_in(recording, 0) == [50.1, 50.2, 50.3]
    and hertz_in(recording, 1) == [0.0, 49.2, 49.3]
  expect recording.date == time.Date.of(2027, 1, 9) and recording.clock_at(0) == "12:00:00.1"
}

test "a file that's opened twice is still one station, and a renamed copy is pointed out" {
  file = "t,Ayr\n0,50\n0.1,49.9\n"
  expect assembled([file, file]).recording.stations.size == 1
  expect assembled([file, file.replace("Ayr", "Bude")]).notes[0]
    .starts_with("Bude has exactly the same readings as Ayr, wherever both have one.")
}

test "readings that can't share a clock or a grid are refused with the reason" {
  file = "t,Ayr\n0,50\n0.1,49.9\n"
  expect refusal([]) == "There's no file to read."
  expect refusal(["t,Ayr\n0,50\n1,50\n"]).starts_with("1.csv has a reading every 1 s.")
  expect refusal(["t,Ayr\n0,50\n0.08,50\n"]).starts_with("1.csv has a reading every 0.08 s.")
  expect refusal(["t,Ayr\n0,50\n0,50\n0,50\n1,50\n"])
    .starts_with("1.csv has several rows for each time.")
  expect refusal([file, "t,Bude\n0,50\n0.02,50\n"])
    == "1.csv has 10 readings a second and 2.csv has 50. They have to match."
  expect refusal([file + "0.2,50\n0.2,49\n"])
    == "1.csv, line 5: Ayr already has a different reading for this time."
  expect refusal([file + "0.2,50\n1799496000,50\n"]).starts_with("The times span 499,860 hours")
  expect refusal([file, "t,Bude\n0,60\n0.1,60\n"])
    == "Ayr is near 50 Hz and Bude is near 60 Hz, so they aren't on one grid."
}

test "files with only times of day line up across midnight" {
  recording = assembled([
    "t,Ayr\n23:59:59.9,49.9\n00:00:00.0,50\n00:00:00.1,50.1\n",
    "t,Bude\n00:00:00.0,49\n00:00:00.1,49.1\n",
  ]).recording

  expect recording.sample_count == 3 and hertz_in(recording, 1) == [0.0, 49.0, 49.1]
}

// Rows at 5 a second, from each of the moments for `seconds`. Only a time of day is written.
fn file_of(name: Str, moments_ms: [Int], seconds: Int) -> Text {
  var text = "t,{name}\n"
  for ms in moments_ms {
    for row in 0..5 * seconds { text.add("{clock(ms + 200 * row, 3)},50\n") }
  }

  text
}

fn first_reading_of(recording: Recording, station: Int) -> Int? {
  recording.stations[station].readings.find_where(it => it != missed)
}

test "files that mostly overlap are lined up, wherever midnight falls in them" (ayr: i8, lag: i8) {
  starts = [200 * Int(ayr), 200 * (Int(ayr) + Int(lag) % 40)]
  recording =
    assembled([file_of("Ayr", [starts[0]], 20), file_of("Bude", [starts[1]], 20)]).recording
  expect recording.sample_count == 100 + (Int(lag) % 40).abs()
  expect first_reading_of(recording, 1) == max(Int(lag) % 40, 0)
}

test "a later stretch of the same day comes later, however long the gap" {
  (morning, hours) = (each(0, 6), each(1, 11, 13, 17))
  recording =
    assembled([file_of("Ayr", [morning, morning + hours].map(it => it * 3_600_000), 1)]).recording
  expect recording.start_ms == morning * 3_600_000
    and recording.sample_count == 5 * (hours * 3600 + 1)
}

test "a day's last file may run just past midnight without moving its first" {
  recording = assembled([file_of("Ayr", [0], 20), file_of("Ayr", [86_390_000], 12)]).recording
  expect recording.start_ms == 0 and recording.sample_count == 5 * 86_402
}

test "rows that come newest first pass midnight backward" {
  recording = assembled(["t,Ayr\n00:00:00.1,50.1\n00:00:00.0,50\n23:59:59.9,49.9\n"]).recording
  expect hertz_in(recording, 0) == [49.9, 50.0, 50.1]
}

test "a file whose clock is half a sample behind another's keeps every row" {
  recording = assembled([
    "t,Ayr\n12:00:00.0,50\n12:00:00.1,50\n",
    "t,Bude\n12:00:00.05,49\n12:00:00.15,49.1\n12:00:00.25,49.2\n12:00:00.35,49.3\n",
  ]).recording

  expect hertz_in(recording, 1) == [0.0, 49.0, 49.1, 49.2, 49.3]
}

test "whatever its clock's offset, a file's rows go to samples in turn, from the nearest" {
  (rate, offset_ms) = (each(10, 30, 50), each(0..100))
  var text = "t,Bude\n"
  for row in 0..60 {
    text.add("{clock(43_200_000 + offset_ms + 1000 * row / rate, 3)},49.{row.zero_pad(2)}\n")
  }

  ayr = "t,Ayr\n12:00:00,50\n12:00:0{(1.0 / F64(rate)).to_fixed(6)},50\n"
  recording = assembled([ayr, text]).recording
  first = first_reading_of(recording, 1) else panic("Bude has readings")
  expect (1000 * first - offset_ms * rate).abs() <= 500
  expect recording.stations[1].readings[first..first + 60].map(it => Int(it))
    == List.filled_by(60, row => 49_000_000 + 10_000 * row)
}

test "a renamed copy is pointed out, though it stops a row sooner" {
  file = "t,Ayr\n0,50\n0.1,49.9\n0.2,49.8\n"
  notes = assembled([file + "0.3,49.7\n", file.replace("Ayr", "Bude")]).notes
  expect notes.size == 1 and notes[0].starts_with("Bude has exactly the same readings as Ayr")
}

// Rows `from` until just before `to` of a meter whose every reading differs from the last.
fn export_of(name: Str, from: Int, to: Int, meter: Int) -> Text {
  var text = "t,{name}\n"
  for row in from..to {
    text.add("{F64(row) / 10.0},50.{(row + meter).zero_pad(3)}\n")
  }

  text
}

test "two exports are pointed out just when they're from one meter and overlap" (
  from: u8,
  length: u8,
  is_same_meter: Bool,
) {
  to = Int(from) + 2 + Int(length)
  files = [export_of("Ayr", 100, 200, 0), export_of("Bude", from, to, Int(not is_same_meter))]
  shared = min(to, 200) - max(Int(from), 100)
  expect assembled([files[0], files[1]]).notes.size == Int(is_same_meter and shared >= 2)
}
