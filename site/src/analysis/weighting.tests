import math { tau }
import random
import ../readings/roster_file { read_roster }
import ../readings/signals { four_in_regions, northern_trip, only_at, pulse, record, sag }
import ../warnings { under_figures }
import ./fall { first_slope }
import ./regional { region_figures }
import ./studies { study_of }
import ./study { Study }

fn figures_of(found: Study) -> Text {
  fall = found.fall else panic("there's a fall")
  slope = first_slope(found.common, fall.onset, 10) else panic("there's a slope")
  "{(1000.0 * slope.hertz_per_second(10)).to_fixed(1)} {fall.extreme.hertz.to_fixed(3)} {fall.extreme.sample}"
}

fn heights_of(found: Study) -> List<Text> {
  found.modes()[0].parts.map(part => (1000.0 * part.height_hertz).to_fixed(0))
}

test "the figures and the swings go by inertia, and the arrivals are as they were" {
  recording = record(4, 150, northern_trip)
  plain = study_of(recording)
  found = study_of(recording, regions: four_in_regions)
  expect figures_of(plain) == "-77.4 49.684 256" and figures_of(found) == "-60.0 49.700 250"
  expect heights_of(found) == ["48", "41", "34", "20"] and found.arrivals == plain.arrivals
}

test "at every moment it's the average of the regions that have a reading, by inertia" (seed: Int) {
  var rng = random.new(seed)
  homes = List.filled_by(6, _ => rng.below(4))
  inertias = List.filled_by(4, _ => F64(rng.between(1, 100_000)) / 10.0)
  members = List.filled_by(6, station => station).filter(_ => rng.chance(0.8))

  // A gap lasts a whole second, so none is bridged.
  levels = List.filled_by(30, _ => if rng.chance(0.4) { F64.nan() } else { F64(rng.below(900)) })
  recording = record(6, 5, (station, time) => levels[6 * time.to_int_clamped() + station])
  regions = List.filled_by(4, home => Region {
    name: "{home}",
    inertia: inertias[home],
    stations: recording.every_station().filter(station => homes[station] == home),
  })

  common = common_frequency(recording, regions, members, 0, 50)
  for sample in 0..50 {
    // Here each station has its region's inertia, shared with the others there.
    heard = members.filter(station => recording.stations[station].hertz(sample) is not none)
    shares =
      heard.map(it => inertias[homes[it]] / F64(heard.count(other => homes[other] == homes[it])))
    readings = heard.filter_map(station => recording.stations[station].hertz(sample))
    expect (common.at(sample) is none) == heard.is_empty()
    hertz = common.at(sample) else continue
    expect hertz.is_near(math.dot(shares, readings) / shares.sum(), 1e-9)
    expect hertz.is_near(common_value(regions, heard, readings), 1e-9)
  }
}

test "more meters in a region change neither the figures nor the swings" {
  (north, south) = each((1, 1), (1, 5), (5, 1), (2, 3))
  recording = record(north + south, 80, (station, time) => {
    northern_trip(if station < north { 1 } else { 3 }, time)
  })

  rows = List.filled_by(north + south, station => {
    "{recording.stations[station].name},{if station < north { "North,100" } else { "South,200" }}"
  })

  roster = read_roster("regions.csv", "station,region,inertia\n{rows.join("\n")}")
  found = study_of(recording, regions: roster.regions_of(recording))
  expect figures_of(found) == "-60.0 49.700 250"
  expect heights_of(found) == List<Text>.filled(north, "41") + List<Text>.filled(south, "20")
}

test "a meter that jumps late in a slow fall is dropped from its region too" {
  jumper = each(0..4)
  recording = record(4, 300, (station, time) => {
    sag(time - 20.0) + only_at(station, jumper, pulse(time, 110.0, 115.0, -900.0))
  })

  found = study_of(recording, regions: four_in_regions)
  expect found.members.size == 4 and figures_of(found) == "-50.0 49.600 1240"
  expect region_figures(found, 10).map(it => it.extreme?.hertz)
    == [some(49.6), if jumper == 3 { none } else { some(49.6) }]
}

test "the grid's own wandering before a trip isn't taken for noise in the swings" {
  verdicts = [0.0, 4.0].map(height => {
    recording = record(4, 80, (station, time) => {
      northern_trip(station, time) + height * (tau * time / 2.5).sin()
    })

    study_of(recording, regions: four_in_regions).modes()[0].verdict
  })

  expect verdicts[0].swings == verdicts[1].swings
  expect verdicts.map(it => it.decay()?.high_permille) == [some(32), some(32)]
}

// When the notes say that a region first went missing.
fn missing_from(recording: Recording) -> List<Text> {
  under_figures(recording, study_of(recording, regions: four_in_regions), 10)
    .filter(note => note.contains("is missing"))
    .map(note => note.cut(',').0.replace(" is missing for a time from 00:", " "))
}

test "a region is warned of just when all its stations have a long gap that the figures rest on" {
  // The fall is grid-wide once Deal has jumped, at 20.8 s. So the search ends at 90.8 s, which is
  // after the recovery has been seen.
  (blank, from, to, told) = each<(List<Int>, F64, F64, List<Text>)>(
    ([3], 50.0, 50.2, []),
    ([3], 50.0, 50.3, ["South 00:50.0"]),
    ([3], 90.8, 95.0, ["South 01:30.8"]),
    ([3], 90.9, 95.0, []),
    ([3], 5.0, 15.0, []),
    ([0, 1], 50.0, 60.0, []),
    ([0, 1, 2], 50.0, 60.0, ["North 00:50.0"]),
    ([0, 1, 2, 3], 50.0, 51.0, ["North 00:50.0", "South 00:50.0"]),
  )

  expect told == missing_from(record(4, 150, (station, time) => {
    northern_trip(station, time)
      + if blank.has(station) { pulse(time, from, to, F64.nan()) } else { 0.0 }
  }))
}

test "a region whose last meter is dropped before the recovery is warned of" {
  expect ["South 03:18.0"] == missing_from(record(4, 300, (station, time) => {
    sag(time - 20.0) + only_at(station, 3, pulse(time, 200.0, 205.0, -900.0))
  }))
}
