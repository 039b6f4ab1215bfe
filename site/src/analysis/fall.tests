import ../readings/signals { hiss, only_at, pulse, record, ringing, trip }
import ./trace { average, bridged_average }

fn trace_of(seconds: Size, offset: fn(F64) -> F64) -> Trace {
  average(record(1, seconds, (_, time) => offset(time)), [0], 0, seconds * 10)
}

fn fall_of(common: Trace, direction: Direction = :fall) -> Fall {
  measure_fall(common, 100, 700, direction, 10) else panic("there's a fall")
}

test "the average leaves out equal and opposite swings, and stations that it isn't asked for" {
  recording = record(3, 30, (station, time) => {
    swing = 40.0 * ringing(time, 2.0, 0.0)
    trip(time - 10.0)
      + only_at(station, 0, swing)
      - only_at(station, 2, swing)
      + only_at(station, 1, 500.0)
  })

  expect (average(recording, [0, 2], -5, 999).at(125) else 0.0).is_near(49.85, 1e-9)
}

test "the common frequency bridges a gap of 0.2 s, and does without a station in a longer one" {
  (until, hertz) = each((1.2, 50.05), (1.3, 50.0))
  recording =
    record(2, 3, (station, time) => only_at(station, 1, 100.0 + pulse(time, 1.0, until, F64.nan())))
  expect (bridged_average(recording, [0, 1], 0, 30).at(11) else 0.0).is_near(hertz, 1e-9)
}

test "a blank has no part in how far a trace falls or reaches" {
  common = trace_of(2, time => -100.0 * time + pulse(time, 0.5, 1.0, F64.nan()))
  expect (common.fallen(2, 12, :fall) else 0.0).is_near(0.1, 1e-9)
  expect (common.fallen(2, 12, :rise) else 0.0).is_near(-0.1, 1e-9)
  expect common.fallen(2, 7, :fall) is none and common.fallen(-1, 2, :fall) is none
  expect common.ends_within(-5, 7) == (0, 4) and common.ends_within(7, 99) == (10, 19)
  expect common.ends_within(4, 9) is none
  expect common.reach(-5, 7).is_near(0.04, 1e-9) and common.reach(3, 99).is_near(0.16, 1e-9)
  expect common.reach(5, 9) == 0.0 and common.reach(30, 40) == 0.0
}

test "a trip's slope, lowest point and recovery are those that it was made with" {
  common = trace_of(100, time => 20.0 + trip(time - 10.0))
  fall = fall_of(common)
  expect (first_slope(common, 100, 10)?.hertz_per_second(10) else 0.0).is_near(-0.060, 1e-9)
  expect fall.before_hertz.is_near(50.02, 1e-9) and fall.change_hertz().is_near(-0.3, 1e-9)
  expect fall.extreme.sample == 150 and not fall.is_cut_short

  // The climb passes each level exactly at a sample, so rounding may put it at the next one.
  expect fall.half_back?.sample is some(450 | 451)
  expect fall.nine_tenths_back?.sample is some(690 | 691)
}

test "a rise has a highest point" {
  fall = fall_of(trace_of(100, time => -trip(time - 10.0)), direction: :rise)
  expect fall.extreme == Point { sample: 150, hertz: 50.3 }
  expect fall.half_back?.sample is some(450 | 451)
}

test "a brief crest isn't a recovery" {
  fall = fall_of(trace_of(40, time => trip(time - 10.0) + pulse(time, 20.0, 22.0, 280.0)))
  expect fall.half_back is none and fall.nine_tenths_back is none
}

test "a recovery counts once it has held for 3 s" {
  (until, reached) = each((23.0, none), (23.1, some(200)))
  fall = fall_of(trace_of(40, time => trip(time - 10.0) + pulse(time, 20.0, until, 280.0)))
  expect fall.half_back?.sample == reached and fall.nine_tenths_back?.sample == reached
}

test "a fall is cut short if the readings end or stop as it's falling, and not if they come back" {
  expect fall_of(trace_of(99, time => -time)).is_cut_short
  expect fall_of(trace_of(13, time => trip(time - 10.0))).is_cut_short
  expect fall_of(
    trace_of(99, time => trip(time - 10.0) + pulse(time, 14.9, 99.0, F64.nan()))
  ).is_cut_short
  expect not fall_of(
    trace_of(99, time => trip(time - 10.0) + pulse(time, 14.9, 20.0, F64.nan()))
  ).is_cut_short
  expect not fall_of(trace_of(16, time => trip(time - 10.0))).is_cut_short
}

test "a stray low reading near the end of a slow fall isn't a turn, and level noise isn't a fall" {
  sinking =
    fall_of(trace_of(99, time => -2.0 * time + hiss(0, time) + pulse(time, 98.0, 98.1, -4.0)))
  expect sinking.extreme.sample == 980 and sinking.is_cut_short
  expect not fall_of(
    trace_of(each(40, 60, 99), time => trip(min(time - 10.0, 5.0)) + hiss(0, time))
  ).is_cut_short
}

test "a new low counts if it comes within a minute of the last, or within the least search" {
  (dip, through, lowest) = each((75.0, 700, 750), (75.1, 700, 150), (90.0, 900, 900))
  common = trace_of(200, time => trip(time - 10.0) + pulse(time, dip, dip + 1.0, -400.0))
  expect measure_fall(common, 100, through, :fall, 10)?.extreme.sample == lowest
}

test "there's no fall or slope to quote where the readings are missing" {
  common = trace_of(40, time => trip(time - 10.0) + pulse(time, 8.0, 10.5, F64.nan()))
  expect measure_fall(common, 100, 700, :fall, 10) is none
  expect first_slope(common, 100, 10) is none
  expect measure_between(common, 90, 105) is none
}

test "the ruler's slope is the least-squares one, and not the slope between its ends" {
  // The readings are 0, 0, 0 and -100 mHz, and the line through them falls 30 mHz a sample.
  common = trace_of(2, time => pulse(time, 0.3, 0.4, -100.0))
  ruler = measure_between(common, 0, 3) else panic("there are four readings")
  expect ruler.line.hertz_per_second(10).is_near(-0.3, 1e-9)
  expect (ruler.first.sample, ruler.last.sample, ruler.lowest.sample) == (0, 3, 3)
}
