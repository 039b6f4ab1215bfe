import random
import ../readings/signals { hiss, only_at, pulse, record, ringing, sag, six_in_regions, trip }
import ./studies { studies_of, study_of }
import ./trace { Point }

fn lowest_of(found: Study) -> Text { found.fall?.extreme.hertz.to_fixed(3) else "none" }

test "times are counted from the sample before the first arrival" {
  found = studies_of(record(3, 200, (station, time) => trip(time - 30.0 - 0.5 * F64(station))))[0]
  expect found.listed_at == 300 and found.left_out.is_empty()
  expect found.arrivals.map(it => Int(it.arrival.sample)) == [301, 306, 311]
}

test "a meter that spikes, sticks or falls silent doesn't change the lowest point" {
  found = studies_of(record(6, 200, (station, time) => match station {
    0 => trip(time - 30.0) + pulse(time, 36.0, 36.1, -900.0)
    1 => 0.0
    2 => F64.nan()
    else => trip(time - 30.0)
  }))[0]

  expect found.left_out.map(it => it.reason) == [:glitched(360), :saw_nothing, :no_readings]
  expect found.members == [3, 4, 5] and lowest_of(found) == "49.700"
  expect found.arrivals.map(it => it.arrival.station) == [0, 3, 4, 5]
}

test "a spike well after a trip neither sets its lowest point nor costs it a station" {
  found = studies_of(record(3, 200, (station, time) => {
    trip(time - 30.0) + only_at(station, 2, pulse(time, 120.0, 120.1, -3000.0))
  }))

  expect found.size == 2 and found[0].members == [0, 1, 2] and lowest_of(found[0]) == "49.700"
}

test "a meter that jumps during the recovery doesn't bring it forward" {
  // The climb is 1 mHz a second from 300 mHz down, so it's halfway back 150 s after the lowest
  // point.
  found = studies_of(record(3, 400, (station, time) => {
    climb = trip(min(time - 30.0, 5.0)) + max(time - 35.05, 0.0)
    climb + only_at(station, 2, pulse(time, 120.0, 150.0, 600.0))
  }))

  expect found[0].fall?.half_back?.sample == 1851
}

test "a late jump isn't the lowest point, even if it isn't listed, or its meter is the last sound one" {
  recording = record(2, 300, (station, time) => {
    sag(time - 20.0) + pulse(time, 110.0 + 25.0 * F64(station), 115.0 + 25.0 * F64(station), -70.0)
  })

  threshold = each(20_000, 80_000)
  found = study_of(recording, threshold: threshold)
  expect found.fall?.extreme == Point { sample: 1240, hertz: 49.6 }
}

test "the search for the lowest point stops after 15 minutes" {
  recording = record(2, 1000, (_, time) => trip(min(time - 20.0, 5.0)) - 0.2 * time, rate: 5)
  fall = studies_of(recording)[0].fall else panic("there's a fall")
  expect fall.extreme.sample == 102 + 900 * 5 - 1 and fall.is_cut_short
}

test "the search covers the 70 s after a trip is noticed, even if a kick came first" {
  kick = each(0.0, -500.0)
  found = studies_of(record(3, 200, (_, time) => trip(time - 30.0) + pulse(time, 22.0, 22.1, kick)))
  expect found[0].fall?.searched_through == 304 + 700
}

test "a gap is warned of if it's over 0.2 s and in the search, or if it kept its station out" {
  // The trip is at 30 s, and the search ends at 100.4 s.
  (from, to, began) = each(
    (50.0, 50.2, none),
    (50.0, 50.3, some(500)),
    (100.4, 100.7, some(1004)),
    (100.5, 110.0, none),
    (25.0, 30.1, none),
    (25.0, 30.2, some(250)),
    (10.0, 120.0, some(100)),
    (30.5, 45.0, some(305)),
    (0.0, 200.0, none),
  )

  found = studies_of(record(3, 200, (station, time) => {
    trip(time - 30.0) + only_at(station, 1, pulse(time, from, to, F64.nan()))
  }))[0]

  expect found.gaps.first() == began.map(first_sample => Gap { station: 1, first_sample })
}

test "a kick that's listed by itself doesn't end a slow fall, and is only noted while it matters" {
  found = studies_of(record(3, 400, (_, time) => {
    sag(time - 20.0) + pulse(time, 110.0, 110.2, -500.0) + pulse(time, 350.0, 350.1, 500.0)
  }))

  expect found.map(lowest_of) == ["49.600", "none", "none"]
  expect found.map(it => it.is_only_kick) == [false, true, true]
  expect found.map(it => it.kicks) == [[1100], [1100], [3500]]
  expect found[0].fall?.nine_tenths_back?.sample is some(3040 | 3041)
}

test "a meter's own jump isn't the lowest point when a kick or a missed reading hides its edge" {
  (kick, blank) = each((-800.0, 0.0), (0.0, F64.nan()))
  found = studies_of(record(3, 200, (station, time) => {
    own = pulse(time, 33.0, 200.0, -200.0) + pulse(time, 33.0, 33.1, blank)
    trip(time - 30.0) + pulse(time, 32.0, 32.1, kick) + only_at(station, 1, own)
  }))[0]

  expect found.members == [0, 2] and lowest_of(found) == "49.700"
}

test "a station that falls silent in a kick has a gap, and not a jump of its own" {
  found = studies_of(record(3, 200, (station, time) => {
    trip(time - 30.0)
      + pulse(time, 32.0, 32.1, -800.0)
      + only_at(station, 1, pulse(time, 32.1, 37.0, F64.nan()))
  }))[0]

  expect found.left_out.is_empty() and found.kicks == [320] and lowest_of(found) == "49.700"
  expect found.gaps == [Gap { station: 1, first_sample: 321 }]
}

test "a step that stays is measured, and a late spike at one meter isn't called a kick" {
  found = studies_of(record(3, 200, (station, time) => {
    pulse(time, 30.0, 200.0, -200.0) + only_at(station, 1, pulse(time, 150.0, 150.1, -900.0))
  }))[0]

  expect lowest_of(found) == "49.800"
    and found.kicks.is_empty()
    and found.fall?.is_cut_short == false
}

test "a meter that jumps just before a trip isn't taken for the first arrival" {
  found = studies_of(record(4, 200, (station, time) => {
    trip(time - 30.0) + only_at(station, 2, pulse(time, 28.0, 34.0, -200.0))
  }))

  expect found.size == 1 and found[0].listed_at == 300
  expect found[0].arrivals.map(it => it.arrival.station) == [0, 1, 3]
}

test "a trip's lowest point isn't borrowed from the next trip" {
  found = studies_of(record(2, 300, (_, time) => trip(time - 30.0) + 2.0 * trip(time - 120.0)))
  expect found.map(lowest_of) == ["49.700", "49.400"]
}

test "one station's jump is set against the others, and isn't measured as a fall" {
  found = studies_of(record(3, 100, (station, time) => only_at(station, 1, trip(time - 30.0))))[0]
  expect found.members == [0, 2]
    and found.left_out == [LeftOut { station: 1, reason: :jumped_alone }]
  expect found.fall is none and found.arrivals.is_empty() and found.swings is none
}

test "a regional disturbance has swings but no fall" {
  found = studies_of(record(5, 100, (station, time) => {
    swing = 30.0 * ringing(time - 30.0, 2.0, 0.04)
    only_at(station, 1, swing) - only_at(station, 4, swing)
  }))[0]

  expect found.fall is none
  expect found.modes().map(mode => mode.period_seconds.to_fixed(2)) == ["2.00"]
}

test "no readings, however wild or full of holes, stop a study" (levels: List<i8>, step: u8) {
  set_time_limit(120s)
  recording = record(3, 15, (station, time) => {
    level = levels.get((time * F64(1 + step % 4)).to_int_clamped() + station * Int(step % 2)) else 0
    if level % 5 == 1 { F64.nan() } else { 10.0 * F64(level) }
  }, rate: 5)

  for found in studies_of(recording) {
    expect found.fall?.change_hertz().is_finite() else true
    expect found.modes().all(mode => mode.seen.all(it => it.is_finite()))
  }
}

test "a swing that grows out of nothing is quoted as growing" {
  found = studies_of(record(4, 400, (station, time) => {
    [0.5, -0.5, 0.1, -0.1][station] * ringing(time, 2.5, -0.0045)
  }))[0]

  expect found.modes().map(mode => mode.verdict.decay()?.damping_permille) == [some(-5)]
}

test "a slow swing isn't too close to call because of its own building up" {
  period = each(5.0, 8.0)
  found = studies_of(record(4, 400, (station, time) => {
    [2.0, -2.0, 0.4, -0.4][station] * ringing(time, period, -0.008) + 0.3 * hiss(station, time)
  }))[0]

  expect found.modes().map(mode => mode.verdict.decay()?.pace()) == [some(:growing)]
}

test "a swing that's as large as a jump is quoted, however much of it there was before" (
  earlier: u8,
  slow: u8,
  lag: u8,
) {
  set_time_limit(120s)
  (period, damping) = (1.0 + F64(slow) / 64.0, each(-0.002, 0.0, 0.004))
  found = studies_of(record(4, 90, (station, time) => {
    swing = if time < 30.0 {
      F64(earlier) / 30.0 * ringing(time + F64(lag) / 50.0, period, 0.0)
    } else {
      15.0 * ringing(time - 30.0, period, damping)
    }

    trip(time - 30.0) + [1.0, 0.5, -0.6, -0.9][station] * swing + 0.3 * hiss(station, time)
  }))[0]

  decay = found.modes().first()?.verdict.decay() else panic("a decay is quoted")
  expect F64(decay.damping_permille).is_near(1000.0 * damping, 1.5)
}

test "a faint swing that a trip doesn't add to is still only noise" {
  found = studies_of(record(2, 90, (station, time) => {
    trip(time - 30.0) + [4.0, -4.0][station] * ringing(time, 2.5, 0.0)
  }))[0]

  expect found.modes().is_empty()
}

test "a meter that freezes, creeps off or is cut off from the grid isn't in the lowest point" {
  fault = each(0..3)
  found = studies_of(record(4, 150, (station, time) => {
    own = [
      trip(min(time - 20.0, 2.0)),
      trip(time - 20.0) - (100.0 * (time - 30.0)).clamp(0.0, 800.0),
      -2.0 * trip(time - 20.0),
    ]

    if station == 3 { own[fault] } else { trip(time - 20.0) }
  }))[0]

  expect lowest_of(found) == "49.700" and found.members == [0, 1, 2]
}

test "two frozen meters don't outvote one that still moves" {
  found = studies_of(record(3, 150, (station, time) => {
    hiss(station, if station == 0 { time } else { min(time, 22.0) })
      + trip(if station == 0 { time - 20.0 } else { min(time - 20.0, 2.0) })
  }))[0]

  expect found.members.has(0)
}

test "with regions, a recovery is followed until the next fall of most of the inertia" {
  (first, last, end) = each((4, 5, 1104), (0, 3, 2000))
  recording = record(6, 200, (station, time) => {
    trip(time - 20.0) + if first <= station <= last { trip(time - 120.0) } else { 0.0 }
  })

  all = studies_of(recording, regions: six_in_regions)
  expect all.size == 2 and all[0].common.end() == end
}

test "with regions, what's left without a kick is judged by inertia too" {
  (first, last, is_only_kick) = each((4, 5, false), (0, 3, true))
  recording = record(6, 150, (station, time) => {
    pulse(time, 20.0, 20.1, 300.0) + if first <= station <= last { trip(time - 21.0) } else { 0.0 }
  })

  [found] = studies_of(recording, regions: six_in_regions) else panic("there's one disturbance")
  expect found.disturbance.sighting.direction == :rise and found.is_only_kick == is_only_kick
  if is_only_kick { return }
  expect found.sighting.direction == :fall and found.sighting.along == [4, 5]
  expect found.sighting.shares is some(it) and 3 * it.fell == 2 * it.total and it.rose == 0
}

test "whatever the light region does instead, a fall has the figures of the stations that named it" (
  seed: Int,
  has_spike: Bool,
) {
  set_time_limit(120s)
  var rng = random.new(seed)
  (north, way) = (rng.between(1, 4), if rng.chance(0.5) { 1.0 } else { -1.0 })
  (against, sinking) = if rng.chance(0.5) {
    (2.0 * rng.float(), 0.0)
  } else {
    (0.0, 9.0 * rng.float())
  }

  recording = record(6, 45, (station, time) => {
    way
      * if station < north {
        -against * trip(time - 20.0) - sinking * (time - 20.0).clamp(0.0, 10.0)
      } else {
        trip(time - 20.0)
          + if has_spike { only_at(station, 5, pulse(time, 40.0, 41.0, 900.0)) } else { 0.0 }
      }
  })

  regions: List<Region> = [
    Region { name: "North", inertia: 100.0, stations: recording.every_station()[..north] },
    Region { name: "South", inertia: 900.0, stations: recording.every_station()[north..] },
  ]

  found = study_of(recording, regions: regions)
  expect found.members == found.sighting.along.filter(it => not (has_spike and it == 5))
  expect found.fall?.onset == 200 and lowest_of(found) == (50.0 - 0.3 * way).to_fixed(3)
}
