import random

// Each region is its inertia and a letter for each station, which falls, rises, is steady or has no
// readings ("?").
fn shares_of(grid: [(F64, Str)]) -> Shares {
  var regions = List<Region>(), motions = List<Motion>()
  for (inertia, letters) in grid {
    stations = List.filled_by(letters.size, i => motions.size + i)
    regions.push(Region { name: "", inertia, stations })
    motions.extend(letters.bytes.map(motion_for))
  }

  Shares(regions, motions)
}

table motion_for(letter: u8) -> Motion {
  'f'  => :jumped(:fall)
  'r'  => :jumped(:rise)
  's'  => :steady
  else => :unknown
}

fn majority(grid: [(F64, Str)]) -> Direction? {
  shares = shares_of(grid)
  Direction.all.first_where(way => shares.is_majority(way))
}

test "the majority is one of inertia, and what jumps the other way is taken off" {
  expect majority([(100.0, "ssss"), (200.0, "ff")]) == :fall
  expect majority([(100.0, "ffff"), (200.0, "ss")]) is none
  expect majority([(100.0, "fsss"), (200.0, "rr")]) == :rise
  expect majority([(100.0, "ffss"), (200.0, "rr")]) is none
}

test "a station with no readings has no share, and a region with none is out of the total" {
  expect majority([(100.0, "ssss"), (200.0, "f?")]) == :fall
  expect majority([(100.0, "ffff"), (200.0, "??"), (900.0, "")]) == :fall
  expect majority([(100.0, "????"), (200.0, "??")]) is none
  expect shares_of([(100.0, "ff"), (200.0, each("??", ""))]).is_partial
  expect not shares_of([(100.0, "ff"), (200.0, "s?")]).is_partial
}

test "exactly half isn't enough, even in sums that floats get wrong" {
  expect majority([(0.1, "f"), (0.2, "f"), (0.3, "s")]) is none
  expect majority([(0.1, "f"), (0.2, "f"), (0.299_999_999, "s")]) == :fall
  expect majority([(0.7, "ffs"), (0.7, "fss")]) is none
  expect majority([(10_000.0, "f".repeat(each(1..24))[..]), (10_000.0, "s")]) is none
  expect majority([(10_000.0, "f".repeat(each(1..24))[..]), (9999.999_999_999, "s")]) == :fall
}

test "a region has no more say for having more meters" (seed: Int) {
  var rng = random.new(seed)
  inertias = List.filled_by(3, _ => F64(rng.between(1, 100_000)) / 10.0)
  (north, middle, south) = (drawn(edit rng), drawn(edit rng), drawn(edit rng))
  more = north.repeat(rng.between(2, 6))
  expect shares_of([(inertias[0], more[..]), (inertias[1], middle[..]), (inertias[2], south[..])])
    == shares_of([(inertias[0], north[..]), (inertias[1], middle[..]), (inertias[2], south[..])])
}

fn drawn(edit rng: random.Rng) -> Text {
  List.filled_by(rng.between(1, 3), _ => "{Char("frs?"[rng.below(4)])}").join("")
}
