// The northern trip lost 720 MW. However its readings are spoiled, no other figure is given unless
// it's warned of.
import ../readings/roster { Region }
import ../readings/roster_file { read_roster }
import ../readings/signals {
  four_in_regions, northern_trip, only_at, pulse, record, three_and_one, trip,
}
import ../warnings { under_figures }
import ./regional { region_figures }
import ./studies { studies_of, study_of }

fn power_plus(extra: fn(Int, F64) -> F64, slope_samples: Int = 10) -> Power? {
  // The readings end before a swing could be fitted, which keeps this quick.
  recording = record(4, 24, (station, time) => northern_trip(station, time) + extra(station, time))
  power_lost(recording, study_of(recording, regions: four_in_regions), slope_samples)
}

test "power is twice the inertia times the slope over the grid's frequency, to the nearest 10 MW" {
  (north, south, megawatts) = each(
    (0.1, 0.1, 0),
    (2.0, 0.2, 10),
    (101.0, 201.0, 720),
    (101.0, 201.2, 730),
    (1e4, 1e4, 48_000),
  )
  recording = record(2, 24, (_, time) => trip(time - 20.0))
  roster =
    read_roster("regions.csv", "station,region,inertia\nAyr,North,{north}\nBude,South,{south}")
  found = study_of(recording, regions: roster.regions_of(recording))
  expect power_lost(recording, found, 10) == :quoted(megawatts)
}

test "a region's gap withholds power just when it's over 0.2 s and reaches into the window" {
  set_time_limit(120s)
  (first, samples, window) = (each(190..224), each(3, 6), each(5, 10, 20))
  lost = power_plus((station, time) => {
    only_at(station, 3, pulse(time, F64(first) / 10.0, F64(first + samples) / 10.0, F64.nan()))
  }, slope_samples: window)

  if first + samples > 200 and first <= 200 + window {
    expect lost is some(:withheld(flaws)) and flaws.has(:missing(["South"]))
  } else {
    expect lost == :quoted(720)
  }
}

test "a short gap, or a gap at one of a region's stations, doesn't withhold power" {
  (blank, to) = each((3, 20.7), (1, 21.5))
  expect power_plus((station, time) => only_at(station, blank, pulse(time, 20.5, to, F64.nan())))
    == :quoted(720)
}

test "power is never quoted from a slope that a brief dip or surge has moved" {
  set_time_limit(120s)
  (first, samples, window) = (each(201..226), each(3, 5), each(5, 10, 20))
  height = each(-300.0, -100.0, 100.0)
  lost = power_plus((_, time) => {
    pulse(time, F64(first) / 10.0, F64(first + samples) / 10.0, height)
  }, slope_samples: window)

  if first <= 200 + window {
    // The fall counts from the top of an early surge. A later one only shows by turning back.
    is_on_surge = height > 0.0 and first <= if samples == 3 { 207 } else { 208 }
    expect lost is some(:withheld(flaws)) and flaws.has(if is_on_surge { :surge } else { :dip })
  } else if height < 0.0 or first > 205 + window {
    expect lost == :quoted(720)
  }
}

test "the reason for withholding power names each thing that was planted, and nothing else" {
  set_time_limit(120s)
  (way, height, window) = (each(1.0, -1.0), each(30.0, 120.0), each(10, 20))
  (has_surge, dip_at) = (each(true, false), each<F64?>(none, 20.8, 20.2 + F64(window) / 10.0))
  recording = record(4, 30, (_, time) => {
    surge = if has_surge { pulse(time, 20.1, 20.4, height) } else { 0.0 }
    way
      * (trip(time - 20.3) + surge + (dip_at.map(it => pulse(time, it, it + 0.3, -100.0)) else 0.0))
  })

  reason = under_figures(recording, study_of(recording, regions: four_in_regions), window)
    .filter(it => it.starts_with("The power lost is withheld"))
    .join("")
  (surge, dip) = if way > 0.0 { ("surge", "dip") } else { ("dip", "surge") }
  expect reason.contains(surge) == has_surge and reason.contains(dip) == (dip_at is not none)
}

test "a swing that turns back just after the window isn't taken for a dip" {
  recording = record(4, 24, northern_trip)
  roster = read_roster("regions.csv", three_and_one.replace("100", "10000").replace("200", "0.1"))
  found = study_of(recording, regions: roster.regions_of(recording))
  expect power_lost(recording, found, 10) is some(:quoted(_))
}

test "power is withheld if the slope is unknown" {
  lost = power_plus((_, time) => pulse(time, 20.3, 20.5, -500.0), slope_samples: 5)
  expect lost == :withheld([:unknown_slope])
}

test "no readings, however wild or full of holes, stop a study with regions" (
  levels: List<i8>,
  step: u8,
) {
  set_time_limit(120s)
  recording = record(3, 15, (station, time) => {
    level = levels.get((time * F64(1 + step % 4)).to_int_clamped() + station * Int(step % 2)) else 0
    if level % 5 == 1 { F64.nan() } else { 10.0 * F64(level) }
  }, rate: 5)

  regions: List<Region> = [
    Region { name: "North", inertia: 0.1, stations: [0, 2] },
    Region { name: "South", inertia: 10_000.0, stations: [1] },
  ]

  for it in studies_of(recording, regions: regions) {
    expect (power_lost(recording, it, 5) is none) == (it.fall is none)
    expect it.modes().all(mode => mode.seen.all(value => value.is_finite()))

    // The common frequency is an average of the regions', so one of them went at least as far.
    fall = it.fall else continue
    farthest = region_figures(it, 5).first_where(own => own.is_farthest)?.extreme
    expect farthest is some(point)
      and fall.direction.sign() * (point.hertz - fall.extreme.hertz) > -0.0011
  }
}
