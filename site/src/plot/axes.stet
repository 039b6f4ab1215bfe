// A chart's scales and ticks, and the SVG path of a series. Every position is a percentage of the
// chart's width or height, so the same numbers place a line in the SVG and a label over it.
import ../readings/recording { Recording, clock }
import ./series { Series }
import ./span { Span }

// A chart is never magnified so far that this many hertz would fill it.
const least_height = 0.008
const margin_share = 0.12

const most_time_ticks = 8.0

const tick_steps_ms = [
  10, 20, 50, 100, 200, 500, 1000, 2000, 5000, 10_000, 15_000, 30_000, 60_000, 120_000, 300_000,
  600_000, 900_000, 1_800_000, 3_600_000, 7_200_000, 10_800_000, 21_600_000, 43_200_000,
]

pub data Scale { low: F64, high: F64 }

// A scale with room for every point, or one round `otherwise` if there are none.
pub fn Scale.around(all: [Series], otherwise: F64) -> Scale {
  var low = F64.infinity(), high = -F64.infinity()
  for series in all {
    for point in series.points {
      (low, high) = (min(low, point.hertz), max(high, point.hertz))
    }
  }

  if low > high { (low, high) = (otherwise, otherwise) }
  half = max(high - low, least_height) * (0.5 + margin_share)
  Scale { low: (low + high) / 2.0 - half, high: (low + high) / 2.0 + half }
}

// How far down the chart a value is.
pub fn Scale.percent(self, hertz: F64) -> F64 { 100.0 * (@high - hertz) / (@high - @low) }

pub data Tick { label: Text, percent: F64 }

// Round values within the scale. `unit` is the hertz in each unit of a label.
pub fn Scale.ticks(self, about: Int, unit: F64) -> List<Tick> {
  step = round_step((@high - @low) / unit / F64(about))
  decimals = (-step.log10() - 1e-9).ceil().to_int_clamped(0, 6)
  var ticks = List<Tick>()
  for count in (@low / unit / step).ceil().to_int_clamped()..=(@high / unit / step).floor()
      .to_int_clamped() {
    value = F64(count) * step
    ticks.push(Tick {
      label: value.to_fixed(decimals).replace("-", "−"),
      percent: @percent(value * unit),
    })
  }

  ticks
}

// Whichever of 1, 2 or 5 times a power of ten is about the nearest to `rough`.
fn round_step(rough: F64) -> F64 {
  power = F64(10).pow(rough.log10().floor())
  power * ([1.0, 2.0, 5.0].first_where(it => it * power >= 0.7 * rough) else 10.0)
}

// Ticks are counted from the sample `origin` if there is one, and otherwise show the time of day.
pub fn time_ticks(recording: Recording, span: Span, origin: Int?) -> List<Tick> {
  ms_per_sample = 1000.0 / F64(recording.rate)
  width_ms = span.width * ms_per_sample
  step = tick_steps_ms.first_where(it => F64(it) * most_time_ticks >= width_ms) else 86_400_000
  zero_ms = if origin is some(sample) {
    -F64(sample) * ms_per_sample
  } else {
    F64(recording.start_ms)
  }

  from_ms = zero_ms + span.from * ms_per_sample
  var ticks = List<Tick>()
  for count in (from_ms / F64(step)).ceil().to_int_clamped()..=((from_ms + width_ms)
        / F64(step)).floor()
      .to_int_clamped() {
    ms = count * step
    label = if origin is none { clock_label(ms, step) } else { offset_label(ms, step) }
    ticks.push(Tick { label, percent: 100.0 * (F64(ms) - from_ms) / width_ms })
  }

  ticks
}

fn decimals_for(step_ms: Int) -> Int {
  if step_ms >= 1000 { 0 } else if step_ms >= 100 { 1 } else { 2 }
}

fn clock_label(ms: Int, step_ms: Int) -> Text {
  full = clock(ms, decimals_for(step_ms))
  if step_ms >= 60_000 { full.first_bytes(5) } else { full }
}

fn offset_label(ms: Int, step_ms: Int) -> Text {
  amount = if step_ms >= 60_000 {
    "{ms / 60_000} min"
  } else {
    "{(F64(ms) / 1000.0).to_fixed(decimals_for(step_ms))} s"
  }

  amount.replace("-", "−")
}

// The line is broken at each gap. A lone point is drawn as a line of no length, which is a dot.
pub fn path_of(series: Series, span: Span, scale: Scale) -> Text {
  var path = "", previous: Int? = none
  for point in series.points {
    at = "{span.percent(point.sample).to_fixed(2)} {scale.percent(point.hertz).to_fixed(2)}"
    is_joined = previous is some(sample) and point.sample - sample <= series.longest_step
    path.add(if is_joined { "L{at}" } else { "M{at}h0" })
    previous = point.sample
  }

  path
}
