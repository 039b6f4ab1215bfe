import ./series { thin }

const day = Recording { stations: [], sample_count: 864_000, rate: 10, start_ms: 1_800_000 }

fn listed(ticks: [Tick]) -> List<Text> {
  ticks.map(tick => "{tick.label} at {tick.percent.to_fixed(0)}")
}

test "a scale's ticks are round numbers, and the highest is at the top" {
  expect listed(Scale { low: 49.55, high: 50.05 }.ticks(3, 1.0))
    == ["49.6 at 90", "49.8 at 50", "50.0 at 10"]
  expect listed(Scale { low: -0.03, high: 0.02 }.ticks(3, 0.001))[..2] == ["−20 at 80", "0 at 40"]
}

test "time ticks fall on round times of day, or on round times since the onset" {
  expect listed(time_ticks(day, Span(0.0, 288_000.0, 864_000), none))[..2]
    == ["01:00 at 6", "02:00 at 19"]
  expect listed(time_ticks(day, Span(983.0, 1083.0, 864_000), 1013))[..3]
    == ["−2 s at 10", "0 s at 30", "2 s at 50"]
}

test "a line is broken where a reading is missing" {
  span = Span(0.0, 10.0, 11)
  series = thin(span, sample => if sample is 0 | 1 | 3 { F64(sample) } else { none })
  expect path_of(series, span, Scale { low: 0.0, high: 4.0 })
    == "M0.00 100.00h0L10.00 75.00M30.00 25.00h0"
}

test "a flat line, or no line, still has a scale" {
  expect Scale.around([], 50.0).percent(50.0).is_near(50.0, 1e-6)
}

test "a scale always has two labels to be read by" (low: i16, height: u16) {
  scale = Scale {
    low: F64(low) / 1000.0,
    high: F64(low) / 1000.0 + least_height + F64(height) / 1000.0,
  }

  expect 2 <= scale.ticks(4, 0.001).size <= 6
}
