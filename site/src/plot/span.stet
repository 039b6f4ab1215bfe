// The stretch of time that a chart shows, in samples, and how it's moved and zoomed.

// A chart always shows at least this many samples.
const narrowest = 8.0

pub type Span { pub readonly from: F64 = 0.0, pub readonly width: F64 = narrowest }

// The span nearest to the one asked for that lies within a recording of `sample_count` samples.
pub fn Span.new(from: F64, to: F64, sample_count: Size) -> Span {
  last = max(F64(sample_count) - 1.0, narrowest)
  width = (to - from).clamp(narrowest, last)
  Span { from: from.clamp(0.0, last - width), width }
}

pub fn Span.whole(sample_count: Size) -> Span { Span(0.0, F64(sample_count), sample_count) }

pub fn Span.to(self) -> F64 { @from + @width }

// The samples just outside each edge, so that a line drawn between them reaches both.
pub fn Span.first(self) -> Int { @from.floor().to_int_clamped() }

pub fn Span.last(self) -> Int { @to().ceil().to_int_clamped() }

pub fn Span.shows(self, sample: Int) -> Bool { @from <= F64(sample) <= @to() }

// How far across the chart a sample is.
pub fn Span.percent(self, sample: Int) -> F64 { 100.0 * (F64(sample) - @from) / @width }

// The sample that's nearest to a share of the way across.
pub fn Span.sample_at(self, share: F64) -> Int {
  (@from + share.clamp(0.0, 1.0) * @width).round().to_int_clamped()
}

pub fn Span.moved(self, share: F64, sample_count: Size) -> Span {
  Span(@from + share * @width, @to() + share * @width, sample_count)
}

// Magnifies by `scale`, and keeps in place what's at `share` of the way across.
pub fn Span.zoomed(self, scale: F64, share: F64, sample_count: Size) -> Span {
  width = (@width / scale).clamp(narrowest, Span.whole(sample_count).width)
  from = @from + share * (@width - width)
  Span(from, from + width, sample_count)
}

pub fn Span.can_zoom_in(self) -> Bool { @width > narrowest + 1e-6 }

pub fn Span.can_zoom_out(self, sample_count: Size) -> Bool {
  @width < Span.whole(sample_count).width - 1e-6
}

test "zooming keeps the sample under the pointer, even at the closest zoom" {
  span = Span(1000.0, 2000.0, 5000)
  expect span.zoomed(2.0, 0.25, 5000) == Span(1125.0, 1625.0, 5000)
  expect span.zoomed(1e6, 0.25, 5000).sample_at(0.25) == 1250
}

test "no run of moves and zooms leaves the recording" (steps: List<(i8, i8)>, count: u16) {
  var span = Span.whole(count)
  for (move, zoom) in steps {
    span = span.moved(F64(move) / 20.0, count).zoomed((F64(zoom) / 20.0).exp(), 0.3, count)
    expect 0.0 <= span.from and span.width >= narrowest
    expect span.to() <= max(F64(count) - 1.0, narrowest) + 1e-6
  }
}
