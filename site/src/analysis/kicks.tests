import math { tau }
import ../readings/signals { hiss, only_at, pulse, record, ringing, trip }

// The samples of each kick, when two stations read alike.
fn kicks_in(offset: fn(F64) -> F64, rate: Int = 10) -> List<List<Int>> {
  recording = record(2, 30, (_, time) => offset(time), rate: rate)
  Steadied(recording, 0, recording.sample_count).kicks.map(kick => kick.samples)
}

test "a kick is over within 0.2 s, at any rate" {
  rate = each(5, 10, 12, 50, 240)
  (first, count) = (10 * rate, rate / 5)
  ends = (F64(first + count) - 0.5) / F64(rate)
  expect kicks_in(time => pulse(time, 10.0, ends, 300.0), rate: rate)
    == [List.filled_by(count, it => first + it)]
  expect kicks_in(time => pulse(time, 10.0, ends + 1.0 / F64(rate), 300.0), rate: rate) == []
}

test "a step that stays is no kick, though it may begin with one" {
  expect kicks_in(time => pulse(time, 10.0, 30.0, -200.0)) == []
  expect kicks_in(time => pulse(time, 10.0, 30.0, -200.0) + pulse(time, 10.1, 10.3, F64.nan()))
    == []
  expect kicks_in(time => pulse(time, 10.0, 30.0, -200.0) + pulse(time, 10.0, 10.1, -600.0))
    == [[100]]
}

test "the corners of a steep fall, a swing and noise are no kicks" {
  rate = each(5, 6, 10, 14, 30)
  expect kicks_in(time => 10.0 * trip(time - 10.0), rate: rate) == []
  expect kicks_in(time => 10.0 * hiss(0, time), rate: rate) == []
  for hundredths in 10..=200 by 5 {
    period = 100.0 / F64(hundredths)
    expect kicks_in(time => 100.0 * ringing(time - 20.0, period, 0.05), rate: rate) == []
  }
}

test "a kick is found if it's small, goes both ways, has another close by or is beside a gap" {
  expect kicks_in(time => trip(time - 8.0) + pulse(time, 10.0, 10.1, 6.0)) == [[100]]
  expect kicks_in(time => pulse(time, 10.0, 10.1, -300.0) + pulse(time, 10.1, 10.2, 200.0))
    == [[100, 101]]
  expect kicks_in(time => pulse(time, 10.0, 10.2, -300.0) + pulse(time, 10.3, 10.5, -300.0))
    == [[100, 101, 103, 104]]
  expect kicks_in(time => pulse(time, 10.0, 10.2, -300.0) + pulse(time, 10.2, 10.4, F64.nan()))
    == [[100, 101]]
}

test "a rounded kick is found from end to end" {
  rounded =
    kicks_in(time => pulse(time, 10.0, 10.2, 300.0) * (tau * (time - 10.0) / 0.4).sin(), rate: 100)
  expect rounded == [List.filled_by(19, it => 1001 + it)]
}

test "the copy has a line in place of a kick or a spike, and keeps its gaps" {
  recording = record(3, 30, (station, time) => {
    kick = if station == 2 { pulse(time, 14.0, 14.1, 90.0) } else { pulse(time, 12.0, 12.2, -90.0) }
    trip(time - 10.0) + kick + only_at(station, 0, pulse(time, 12.2, 12.3, F64.nan()))
  })

  steady = Steadied(recording, 100, 999)
  expect steady.kicks
    == [Kick { samples: [120, 121], stations: [0, 1] }, Kick { samples: [140], stations: [2] }]
  expect steady.recording.stations[0].readings[20..24]
    == [49_880_000, 49_874_000, missed, 49_862_000]
  expect steady.recording.stations[2].hertz(40) == 49.76
}

test "the copy follows a corner that's hidden in a kick, but never to a new low" {
  // The fall begins at 10 s and turns at 15 s.
  (from, expected) = each(
    (99, [50_000_000, 50_000_000]),
    (100, [50_000_000, 49_994_000]),
    (149, [49_706_000, 49_700_500]),
  )

  recording = record(2, 30, (_, time) => {
    trip(time - 10.0) + pulse(time, F64(from) / 10.0, F64(from + 2) / 10.0, -500.0)
  })

  copied = Steadied(recording, 0, 999).recording.stations[0].readings[from..from + 2]
  expect copied.map(it => Int(it)) == expected
}

test "a kick strays by 5 mHz at least, and three times as far as the readings beside it" {
  (height, beside, expected) = each((4.9, 0.0, 0), (5.1, 0.0, 1), (11.9, 4.0, 0), (12.1, 4.0, 1))
  found = kicks_in(time => pulse(time, 10.0, 10.1, height) + pulse(time, 9.8, 10.3, beside))
  expect found.size == expected and found.all(samples => samples == [100])
}
