// How figures and findings are put into words, so that every part of the page says them alike.
import ./analysis/decay { Decay, Pace, Verdict, fewest_good_swings }
import ./analysis/disturbances { Disturbance }
import ./analysis/power { Power }
import ./analysis/shares { Shares }
import ./analysis/sighting { Direction, Sighting, jump_seconds }
import ./analysis/study { Study }
import ./analysis/swings { Mode }
import ./readings/recording { Recording }
import ./readings/roster { Region }

// The words that change when a fall is turned upside down. Each is named for what a fall has.
pub data Words {
  title: Text,
  fell: Text,
  fallen: Text,
  low: Text,
  lowest: Text,
  lowest_label: Text,
  dip: Text,
  surge: Text,
  generation: Text,
}

const fall_words = Words {
  title: "Grid-wide fall",
  fell: "fell",
  fallen: "fallen",
  low: "low",
  lowest: "lowest",
  lowest_label: "Lowest",
  dip: "dip",
  surge: "surge",
  generation: "generation",
}

const rise_words = Words {
  title: "Grid-wide rise",
  fell: "rose",
  fallen: "risen",
  low: "high",
  lowest: "highest",
  lowest_label: "Highest",
  dip: "surge",
  surge: "dip",
  generation: "load",
}

pub fn words_for(direction: Direction) -> read Words {
  if direction == :fall { fall_words } else { rise_words }
}

// With a real minus sign, and none on a number that rounds to zero.
pub fn signed(value: F64, decimals: Int) -> Text {
  size = value.abs().to_fixed(decimals)
  if size.to_float() == 0.0 { size } else if value < 0.0 { "−{size}" } else { "+{size}" }
}

pub fn hertz(value: F64) -> Text { "{value.to_fixed(3)} Hz" }

pub fn change(in_hertz: F64) -> Text { "{signed(1000.0 * in_hertz, 0)} mHz" }

pub fn slope(hertz_per_second: F64) -> Text { "{signed(1000.0 * hertz_per_second, 1)} mHz/s" }

// In GW·s. A sum of decimals is rounded, or 0.1 and 0.2 would come to 0.30000000000000004.
pub fn inertia(value: F64) -> Text { "{value.round_to(6)}" }

pub fn loss(lost: Power, direction: Direction) -> Text {
  match lost {
    :quoted(megawatts) =>
      "About {megawatts.with_commas()} MW of {words_for(direction).generation} lost"
    :withheld(_) => "Power lost is withheld"
  }
}

// A count of samples, in seconds, with the decimals that it takes to tell samples apart.
pub fn exact_seconds(recording: Recording, samples: Int) -> Text {
  "{recording.seconds_in(samples).to_fixed(recording.decimals())} s".replace("-", "−")
}

pub fn duration(seconds: F64) -> Text {
  if seconds < 59.95 { return "{seconds.to_fixed(1)} s" }
  whole = seconds.round().to_int_clamped()
  if whole < 3600 { return "{whole / 60} min {whole % 60} s" }
  minutes = whole % 3600 / 60
  if minutes == 0 { "{whole / 3600} h" } else { "{whole / 3600} h {minutes} min" }
}

// Such as "Ayr, Bude and Crewe".
pub fn list(names: [Text]) -> Text {
  claim every name in names { result.contains(name) }

  last = names.last() else return ""
  if names.size == 1 { last } else { "{names[..names.size - 1].join(", ")} and {last}" }
}

pub fn kind(sighting: Sighting) -> Str {
  claim result.starts_with("Grid-wide") == (sighting.scope == :grid_wide)
  claim (result == "Grid-wide fall")
    == (sighting.scope == :grid_wide and sighting.direction == :fall)
  claim result.starts_with("Regional") == (sighting.scope == :regional)
  claim result.ends_with("one station") == (sighting.scope == :one_station)

  match sighting.scope {
    :grid_wide => words_for(sighting.direction).title
    :regional => "Regional disturbance"
    :one_station => "Jump at one station"
  }
}

// What a disturbance is called once it's been studied.
pub fn title(found: Study) -> Str {
  claim (result == "Only a kick") == found.is_only_kick
  claim if not found.is_only_kick { result == kind(found.sighting) }

  // The harms to rule out: a fall that's called a rise, and grid-wide with too few stations.
  claim if found.fall is some(fall) {
    result == if fall.direction == :fall { "Grid-wide fall" } else { "Grid-wide rise" }
  }

  claim if result.starts_with("Grid-wide") { found.disturbance.sighting.scope == :grid_wide }

  if found.is_only_kick { "Only a kick" } else { kind(found.sighting) }
}

// How the list and the findings give a disturbance. Its study knows better than the search does.
pub data Label { listed_at: Int, title: Text, seen_at: Text }

pub fn Label.new(recording: Recording, disturbance: Disturbance, found: read Study?) -> Label {
  Label {
    listed_at: found?.listed_at else disturbance.first_sample,
    title: if found is some(it) { title(it) } else { kind(disturbance.sighting) },
    seen_at: seen_at(recording, found?.sighting else disturbance.sighting),
  }
}

fn seen_at(recording: Recording, sighting: Sighting) -> Text {
  match sighting.scope {
    :grid_wide => "{sighting.along.size} of {sighting.reporting} stations"
    :regional => "{sighting.witnesses().size} of {sighting.reporting} stations"
    :one_station => "{list(recording.names(sighting.witnesses()))} only"
  }
}

// Why a disturbance is called what it is.
pub fn explanation(recording: Recording, sighting: Sighting, threshold: Int) -> Text {
  jump = "by {threshold / 1000} mHz or more in {jump_seconds} s"
  names = list(recording.names(sighting.witnesses()))
  match sighting.scope {
    :grid_wide =>
      "{seen_at(recording, sighting)} {words_for(sighting.direction).fell} together, {jump}."
        + (sighting.shares.map(it => " {by_inertia(sighting, it, threshold)}") else "")
    :regional => "{names} moved {jump}. "
      + (sighting.shares.map(it => by_inertia(sighting, it, threshold))
        else "No more than half of the stations moved the same way, so it isn't called grid-wide.")
    :one_station if sighting.reporting == 1 =>
      "{names} moved {jump}, but no other station was reporting, so nothing bears it out."
    :one_station => "Only {names} moved {jump}. It may be the meter or something close by, so it isn't called grid-wide."
  }
}

// Such as "67% of the inertia fell and 8% rose", and what follows from that.
fn by_inertia(sighting: Sighting, shares: Shares, threshold: Int) -> Text {
  whole = if shares.is_partial { "the inertia that was reporting" } else { "the inertia" }
  (fell, rose) = (shares.percent(shares.fell), shares.percent(shares.rose))
  (moved, which_is) = if shares.rose == 0 {
    ("{fell}% of {whole} fell", "which is")
  } else if shares.fell == 0 {
    ("{rose}% of {whole} rose", "which is")
  } else {
    ("{fell}% of {whole} fell and {rose}% rose", "and the difference is")
  }

  way = Direction.all.first_where(it => shares.is_majority(it))
    else return "{moved}, {which_is} no more than half, so it isn't called grid-wide."
  far_enough = "by over {F64(threshold) / 2000.0} mHz"
  if sighting.scope == :grid_wide {
    return "{moved}, {which_is} more than half, and the weighted frequency {words_for(way).fell} {far_enough}, so it's called grid-wide."
  }

  if (if way == sighting.direction { sighting.along.size } else { sighting.against.size }) < 2 {
    return "{moved}, but only one station {words_for(way).fell}, so it isn't called grid-wide."
  }

  "{moved}, but the weighted frequency didn't {way.name} {far_enough}, so it isn't called grid-wide."
}

pub fn percent(permille: Int) -> Text { (F64(permille) / 10.0).to_fixed(1) }

pub table pace(of: Pace?) -> Str {
  some(:fast_enough) => "Dies out fast enough"
  some(:too_slow)    => "Dies out too slowly"
  some(:too_close)   => "Too close to call"
  some(:growing)     => "Doesn't die out"
  none               => "Decay not quoted"
}

// The decay and what it rests on, or else why it isn't quoted.
pub fn decay_finding(verdict: Verdict) -> Text {
  good = verdict.count(:good)
  tally =
    "{good} of {(good + verdict.count(:poor)).with_noun("clear full swing", "clear full swings")}"
  match verdict.finding {
    :quoted(it) => "Its height {halving(it)}. The model fits {tally} well."
    :withheld(:too_few_swings) =>
      "The model fits {tally} well, and it takes {fewest_good_swings} to quote a decay."
    :withheld(:poor_fit) => "The model fits only {tally} well, which is too poor to quote a decay."
  }
}

// Within a tenth of a percent of no damping, the time would mostly be noise.
fn halving(it: Decay) -> Text {
  if it.damping_permille is -1 | 0 { return "hardly changes" }
  time = duration(F64(2).ln() / it.per_second.abs())
  if it.per_second > 0.0 { "halves every {time}" } else { "doubles every {time}" }
}

// Who moves with whom. The group with the first station is named first, whichever is the wider.
pub fn sides(recording: Recording, mode: Mode, regions: [Region]) -> Text {
  groups = [mode.stations_on(:along), mode.stations_on(:against)]
    .filter(it => not it.is_empty())
    .sorted()
    .map(stations => names_of(recording, mode, regions, stations))
  main = match groups {
    [first, second] => "{subject(first, "swings", "swing")} against {list(second)}."
    else => "{subject(groups[0], "swings by itself", "swing together")}."
  }

  var sentences: List<Text> = [main]
  between = names_of(recording, mode, regions, mode.stations_on(:between))
  still = names_of(recording, mode, regions, mode.stations_on(:still))
  if not between.is_empty() {
    sentences.push("{subject(between, "is", "are")} out of step with that.")
  }

  if not still.is_empty() {
    sentences.push("{subject(still, "takes", "take")} little part.")
  }

  sentences.join(" ")
}

// A region is named in place of its stations if the group has all of them that are in the fit.
fn names_of(recording: Recording, mode: Mode, regions: [Region], group: [Int]) -> List<Text> {
  others = mode.parts.map(part => part.station).filter(station => not group.has(station))
  whole = regions.filter(region => not region.stations.any(station => others.has(station)))
  group.filter_map(station => {
    region =
      whole.first_where(it => it.stations.has(station)) else return recording.stations[station].name
    if group.first_where(it => region.stations.has(it)) == station { region.name } else { none }
  })
}

fn subject(names: [Text], singular: Str, plural: Str) -> Text {
  "{list(names)} {if names.size == 1 { singular } else { plural }}"
}

pub fn summary(recording: Recording) -> Text {
  stations = recording.stations.size.with_noun("station", "stations")
  length = duration(recording.seconds_in(recording.sample_count))
  day = if recording.date is some(date) { " from {date}" } else { "" }
  "{stations}, {recording.rate} readings a second, {length}{day}"
}

expect [signed(-0.04, 1), signed(-0.06, 1), signed(2.0, 0)] == ["0.0", "−0.1", "+2"]

expect [duration(59.9), duration(59.96), duration(86_400.0)] == ["59.9 s", "1 min 0 s", "24 h"]

expect [list([]), list(["A"]), list(["A", "B", "C"])] == ["", "A", "A, B and C"]
