// Thins readings down to what a chart can draw. Each bucket of samples keeps its lowest and its
// highest reading, so a spike that lasts one sample still shows in a whole day.
import ../analysis/trace { Point }
import ../readings/recording { Station, microhertz_per_hertz, missed }
import ./span { Span }

const most_buckets = 900

// The samples in each block of an outline. It's a power of two, as a bucket's size is.
const block_size = 64

// Points that are over `longest_step` samples apart have a gap between them.
pub data Series { points: List<Point>, longest_step: Int = 1 }

// A power of two, and buckets start at its multiples, so a line keeps its shape as it's dragged.
fn bucket_size(span: Span) -> Int {
  var size = 1
  while span.width > F64(size * most_buckets) { size *= 2 }

  size
}

pub fn thin(span: Span, hertz_at: fn(Int) -> F64?) -> Series {
  size = bucket_size(span)
  var points = List<Point>()
  for bucket in span.first() / size..=span.last() / size {
    var lowest = Point { sample: 0, hertz: F64.infinity() }
    var highest = Point { sample: 0, hertz: -F64.infinity() }
    for sample in bucket * size..(bucket + 1) * size {
      hertz = hertz_at(sample) else continue
      if hertz < lowest.hertz { lowest = Point { sample, hertz } }
      if hertz > highest.hertz { highest = Point { sample, hertz } }
    }

    if not lowest.hertz.is_finite() { continue }
    (first, second) = if lowest.sample <= highest.sample {
      (lowest, highest)
    } else {
      (highest, lowest)
    }

    points.push(first)
    if second.sample != first.sample { points.push(second) }
  }

  Series { points, longest_step: 2 * size - 1 }
}

// A station's lowest and highest reading in each block, so that hours can be drawn at once.
pub type Outline { lows: List<i32>, highs: List<i32> }

pub fn Outline.new(station: Station) -> Outline {
  var outline = Outline { lows: [], highs: [] }
  for block in station.readings.chunks(block_size) {
    var low = missed, high = missed
    for reading in block {
      if reading != missed and (low == missed or reading < low) { low = reading }
      high = max(high, reading)
    }

    outline.lows.push(low)
    outline.highs.push(high)
  }

  outline
}

pub fn station_series(station: Station, outline: Outline, span: Span) -> Series {
  size = bucket_size(span)
  if size < block_size { return thin(span, sample => station.hertz(sample)) }

  blocks = size / block_size
  var points = List<Point>()
  for bucket in span.first() / size..=span.last() / size {
    (low, high) = outline.extremes(bucket * blocks, (bucket + 1) * blocks) else continue
    sample = bucket * size + size / 2
    points.push(Point { sample, hertz: F64(low) / microhertz_per_hertz })
    points.push(Point { sample, hertz: F64(high) / microhertz_per_hertz })
  }

  Series { points, longest_step: size }
}

fn Outline.extremes(self, from: Int, to: Int) -> (i32, i32)? {
  var low = i32.max_value(), high = missed
  for block in from..min(to, @lows.size) {
    if @highs[block] == missed { continue }
    low = min(low, @lows[block])
    high = max(high, @highs[block])
  }

  if high == missed { none } else { (low, high) }
}

test "a spike of one sample shows at every zoom, and a missed reading never does" {
  var station = Station { name: "Ayr", readings: List.filled(200_000, 50_000_000) }
  station.readings[100_001] = 49_000_000
  station.readings[100_002] = missed
  station.readings[100_003] = 50_500_000
  half = each(10.0, 1000.0, 20_000.0, 100_000.0)
  span = Span(100_000.0 - half, 100_000.0 + half, 200_000)
  drawn = station_series(station, Outline(station), span).points.map(point => point.hertz)
  expect drawn.min() == 49.0 and drawn.max() == 50.5
  expect drawn.size <= 2 * most_buckets + 4
}
