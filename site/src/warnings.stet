// The warnings that go with the figures. Each view shows its own, and the findings have them all.
import ./analysis/disturbances { Disturbance }
import ./analysis/doubts
import ./analysis/fall { first_slope }
import ./analysis/gaps { Gap }
import ./analysis/members { LeftOut, left_out_of }
import ./analysis/noise { noise_jump }
import ./analysis/power { SlopeFlaw, power_lost }
import ./analysis/sighting { Threshold, jump_seconds }
import ./analysis/silences { Silence, short_silence_seconds }
import ./analysis/study { Study }
import ./readings/copies { originals_of }
import ./readings/recording { Recording }
import ./readings/roster { Roster }
import ./wording { duration, explanation, hertz, list, words_for }

// What the warnings rest on besides the disturbance, which is worked out once for all of them.
pub type Context {
  threshold: Threshold,
  pub readonly slope_samples: Int,
  noise_microhertz: Int,
  originals: List<List<Int>>,
}

pub fn Context.new(recording: Recording, threshold: Threshold, slope_samples: Int) -> Context {
  Context {
    threshold,
    slope_samples,
    noise_microhertz: noise_jump(recording),
    originals: originals_of(recording.stations),
  }
}

// Every warning that the page gives about a disturbance. One station's jump needs no study.
pub fn every_warning(
  recording: Recording,
  disturbance: Disturbance,
  found: read Study?,
  context: Context,
) -> List<Text> {
  claim if found is some(it) {
    every warning in under_figures(recording, it, context.slope_samples) { result.has(warning) }
  }

  claim if found is some(it) {
    (every warning in about_left_out(recording, it.left_out) { result.has(warning) })
      and (every warning in about_fit(recording, it) { result.has(warning) })
      and every warning in about_arrivals(recording, it) { result.has(warning) }
  }

  var all = List<Text>()
  if disturbance.sighting.scope == :one_station {
    all.push(explanation(recording, disturbance.sighting, context.threshold))
  }

  if found is some(it) {
    all.append(under_figures(recording, it, context.slope_samples))
    all.append(beside_figures(it, context.slope_samples))
    all.append(about_left_out(recording, it.left_out))
    all.append(about_fit(recording, it))
    all.append(about_periods(it))
    all.append(about_arrivals(recording, it))
  } else {
    alone = left_out_of(recording, disturbance, disturbance.first_sample, disturbance.last_sample)
    all.append(about_left_out(recording, alone))
  }

  saw_it = (found?.sighting else disturbance.sighting).witnesses()
    + (found?.arrivals.map(row => row.arrival.station) else [])
  all.append(about_copies(recording, saw_it, context.originals))
  all.append(about_noise(context.threshold, context.noise_microhertz))
  all
}

// What has to be read along with a disturbance's figures.
pub fn under_figures(recording: Recording, found: Study, slope_samples: Int) -> List<Text> {
  claim every kick in found.kicks {
    result.size >= 1 and result[0].contains(recording.clock_at(kick))
  }

  claim every gap in found.gaps {
    any note in result { tells_of(note, recording, gap) }
  }

  claim names_the_missing(result, recording, found)
  claim if power_lost(recording, found, slope_samples) is some(:withheld(_)) {
    any note in result { note.starts_with("The power lost is withheld, as ") }
  }

  about_kicks(recording, found)
    + about_no_figures(found)
    + about_slope(recording, found, slope_samples)
    + about_extreme(recording, found)
    + about_start(recording, found)
    + about_unseen(recording, found)
    + about_running_on(recording, found)
    + about_gaps(recording, found)
    + about_missing(recording, found)
    + about_power(recording, found, slope_samples)
}

// A kick is the usual reason for the figures to have a start of their own, so one note has both.
fn about_kicks(recording: Recording, found: Study) -> List<Text> {
  claim every kick in found.kicks {
    result.size >= 1 and result[0].contains(recording.clock_at(kick))
  }

  times = list(found.kicks.map(sample => recording.clock_at(sample)))
  if found.is_only_kick {
    lowest = words_for(found.sighting.direction).lowest
    return ["This was only a kick, at {times}, so there's no slope, {lowest} point or recovery."]
  }

  start = own_start(recording, found)
  if found.kicks.is_empty() { return [start else return []] }
  kicks = if found.kicks.size == 1 { "A kick at {times} was" } else { "Kicks at {times} were" }
  ["{kicks} passed over.{start.map(it => " {it}") else ""}"]
}

// The heading goes by what the meters gave, so the figures may count from another moment.
fn own_start(recording: Recording, found: Study) -> Text? {
  fall = try found.fall
  if fall.onset == found.listed_at { return none }

  "The figures are for the {fall.direction.name} that began at {recording.clock_at(fall.onset)}, and count from then."
}

fn about_no_figures(found: Study) -> List<Text> {
  if found.sighting.scope != :grid_wide or found.fall is not none or found.is_only_kick {
    return []
  }

  ["There are no sound readings round its start, so it can't be measured."]
}

fn about_slope(recording: Recording, found: Study, slope_samples: Int) -> List<Text> {
  words = words_for(found.sighting.direction)
  var all = List<Text>()
  if doubts.has_kick_in_slope(found, slope_samples) {
    all.push("A kick was passed over in the slope's window, so the slope may be off.")
  }

  if doubts.has_dip_in_slope(found, slope_samples) {
    all.push("A brief {words.dip} may have set the slope.")
  }

  if doubts.has_surge_before_slope(found, slope_samples, recording.rate) {
    all.push(
      "It began on a brief {words.surge}, which may have set the slope and moved the other figures."
    )
  }

  all
}

fn about_extreme(recording: Recording, found: Study) -> List<Text> {
  words = words_for(found.sighting.direction)
  var all = List<Text>()
  if doubts.has_dip_at_extreme(found, recording.rate) {
    all.push("A brief {words.dip} may have set the {words.lowest} point and the recovery.")
  }

  if found.spread is some(it) {
    (high, low) = (it.highest.hertz(), it.lowest.hertz())
    names = list(recording.names([it.highest.station, it.lowest.station]))
    all.push(
      "{names} were {(1000.0 * (high - low)).to_fixed(0)} mHz apart at the {words.lowest} point, at {hertz(high)} and {hertz(low)}, so a bad meter may have set it."
    )
  }

  all
}

fn about_start(recording: Recording, found: Study) -> List<Text> {
  direction = found.sighting.direction
  var all = List<Text>()
  if found.fall is not none and not found.is_fall_timed {
    all.push(
      "No arrival could be timed, so the figures count from when it was noticed, which may be late."
    )
  }

  if doubts.head_start_hertz(found, recording.rate) is some(gone) {
    all.push(
      "The start may be late, as the frequency had already {words_for(direction).fallen} by {(1000.0 * gone).to_fixed(0)} mHz in the {jump_seconds} s before it."
    )
  }

  if doubts.may_start_early(found, recording.rate) {
    figures = if found.regions.is_empty() { "the slope" } else { "the slope and power" }
    all.push(
      "The start may be early, and {figures} too small, as the {direction.name} only got going later."
    )
  }

  all
}

fn about_unseen(recording: Recording, found: Study) -> List<Text> {
  if found.unseen.is_empty() { return [] }
  names = list(recording.names(found.unseen))
  ["{names} missed readings as it began, and may have been reached first."]
}

fn about_running_on(recording: Recording, found: Study) -> List<Text> {
  if not found.disturbance.runs_on(recording.rate) { return [] }
  most = if found.sighting.shares is none { "Most stations" } else { "Most of the inertia" }
  [
    "{most} kept jumping until {recording.clock_at(found.disturbance.last_sample)}. Anything that happened by then, even another trip, isn't listed by itself.",
  ]
}

fn about_gaps(recording: Recording, found: Study) -> List<Text> {
  claim every gap in found.gaps {
    any note in result { tells_of(note, recording, gap) }
  }

  lowest = words_for(found.sighting.direction).lowest
  found.gaps.map(gap => {
    (name, began) = (recording.stations[gap.station].name, recording.clock_at(gap.first_sample))
    is_later = found.fall is some(fall) and gap.first_sample > fall.searched_through
    figure = if is_later { "recovery" } else { "{lowest} point" }
    "{name} has a gap in its readings from {began}, which may have moved the {figure}."
  })
}

pub spec fn tells_of(text: Str, recording: Recording, gap: Gap) -> Bool {
  if not (0 <= gap.station < recording.stations.size) { return false }
  (name, began) = (recording.stations[gap.station].name, recording.clock_at(gap.first_sample))
  text.contains("{name} has a gap in its readings from {began}")
}

// Each region that's missing in the stretch that was searched, or before the recovery was seen.
spec fn names_the_missing(notes: [Text], recording: Recording, found: Study) -> Bool {
  fall = found.fall else return true
  recovered = if fall.nine_tenths_back is some(it) {
    it.sample + 3 * recording.rate
  } else {
    found.common.end() - 1
  }

  every it in found.regions {
    every sample in fall.onset + 1..=max(fall.searched_through, recovered) {
      if found.lacks(it, sample) {
        any note in notes { note.starts_with("{it.region.name} is missing") }
      }
    }
  }
}

fn about_missing(recording: Recording, found: Study) -> List<Text> {
  claim names_the_missing(result, recording, found)

  fall = found.fall else return []
  (from, through) = (fall.onset + 1, fall.measured_through(found.common, recording.rate))
  found.regions.filter_map(it => {
    first = try found.first_missing(it, from, through)
    if it.trace.points(from, through).is_empty() {
      "{it.region.name} is missing, as it has no station in the common frequency, so the figures are without it."
    } else {
      "{it.region.name} is missing for a time from {recording.clock_at(first)}, which may have moved its figures and the common ones."
    }
  })
}

fn about_power(recording: Recording, found: Study, slope_samples: Int) -> List<Text> {
  claim if power_lost(recording, found, slope_samples) is some(:withheld(_)) {
    result.size == 1 and result[0].starts_with("The power lost is withheld, as ")
  }

  match power_lost(recording, found, slope_samples) {
    some(:withheld(flaws)) => [
      "The power lost is withheld, as {flaws.map(it => why_withheld(found, it)).join(", and ")}.",
    ]
    some(:quoted(_)) if doubts.has_kick_in_slope(found, slope_samples) => [
      "With a kick in the slope's window, the power lost may be off too.",
    ]
    else => []
  }
}

fn why_withheld(found: Study, flaw: SlopeFlaw) -> Text {
  words = words_for(found.sighting.direction)
  match flaw {
    :missing(names) =>
      "{list(names)} {if names.size == 1 { "is" } else { "are" }} missing in the slope's window"
    :unknown_slope => "the slope is unknown"
    :surge => "a brief {words.surge} may have set the slope"
    :dip => "a brief {words.dip} may have set the slope"
    :against_fall => "the slope goes against the {found.sighting.direction.name}"
  }
}

pub const unturned = "It hadn't been seen to turn."

pub fn why_no_slope(found: Study) -> Str {
  if found.kicks.is_empty() { "readings are missing" } else { "too few readings remain" }
}

// The page has just the ends of these, each under its own figure.
fn beside_figures(found: Study, slope_samples: Int) -> List<Text> {
  fall = found.fall else return []
  var all = List<Text>()
  if first_slope(found.common, fall.onset, slope_samples) is none {
    all.push("The slope is unknown, as {why_no_slope(found)} in its window.")
  }

  if fall.is_cut_short {
    all.push("The {words_for(fall.direction).lowest} point is only that so far. {unturned}")
  }

  all
}

pub fn about_left_out(recording: Recording, left_out: [LeftOut]) -> List<Text> {
  if left_out.is_empty() { return [] }
  [
    "The common frequency leaves out {left_out.map(it => with_reason(recording, it)).join("; and ")}.",
  ]
}

fn with_reason(recording: Recording, it: LeftOut) -> Text {
  name = recording.stations[it.station].name
  match it.reason {
    :no_readings => "{name}, which had no readings"
    :saw_nothing => "{name}, which hardly moved"
    :glitched(sample) => "{name}, which jumped by itself at {recording.clock_at(sample)}"
    :parted(sample) => "{name}, which parted from the others at {recording.clock_at(sample)}"
    :jumped_alone => "{name}, to show what the rest did"
  }
}

pub fn about_fit(recording: Recording, found: Study) -> List<Text> {
  if found.sighting.scope == :one_station { return [] }
  swings = found.swings
    else return ["There aren't enough unbroken readings from two stations to fit a swing."]
  gapped = recording.names(found.members.filter(station => not swings.stations.has(station)))
  if gapped.is_empty() { [] } else { ["Gaps in the readings keep {list(gapped)} out of the fit."] }
}

// A swing's card says "roughly", but the findings have only a number for its period.
fn about_periods(found: Study) -> List<Text> {
  found.modes().filter(mode => mode.verdict.finding == :withheld(:poor_fit)).map(mode => {
    "The period of {mode.period_seconds.to_fixed(1)} s is only rough, as the fit is too poor to quote a decay."
  })
}

pub fn about_arrivals(recording: Recording, found: Study) -> List<Text> {
  if found.sighting.scope != :grid_wide { return [] }
  var all = List<Text>()
  if doubts.may_have_drifted_first(found, recording) {
    all.push("A drift may have set the arrivals, so a station may only be first by chance.")
  }

  rows = found.arrivals
  if rows.any(it => rows.count(other => other.place == it.place) > it.tied_with.size + 1) {
    all.push(
      "Where one tie overlaps the next, the whole chain shares a place, though its ends are farther apart."
    )
  }

  untimed =
    recording.every_station().filter(station => not rows.any(it => it.arrival.station == station))
  if not untimed.is_empty() {
    all.push("The readings can't fix an arrival at {list(recording.names(untimed))}.")
  }

  all
}

// The page says this once, for the whole recording.
fn about_copies(recording: Recording, saw_it: [Int], originals: [List<Int>]) -> List<Text> {
  var all = List<Text>()
  for station, earlier in originals {
    names = recording.names(earlier.filter(other => saw_it.has(other)))
    if not saw_it.has(station) or names.is_empty() { continue }
    all.push(
      "{recording.stations[station].name} has exactly the same readings as {list(names)}, wherever both have one, so they may be one meter."
    )
  }

  all
}

pub fn about_noise(threshold: Threshold, noise_microhertz: Int) -> List<Text> {
  if threshold >= noise_microhertz { return [] }
  [
    "Noise alone can make jumps of about {noise_microhertz.ceil_div(1000)} mHz in these readings, so some of these may be chance.",
  ]
}

pub fn about_unplaced(recording: Recording, given: Roster) -> Text? {
  names = recording.names(given.unplaced(recording))
  if given.is_empty() or names.is_empty() { return none }

  "{list(names)} {if names.size == 1 { "has" } else { "have" }} no region, so the regions aren't used, and every station counts alike."
}

pub fn about_silences(recording: Recording, silences: [Silence]) -> Text? {
  longest = try silences.max_by(it => it.samples)
  (count, which) = if silences.size == 1 {
    ("There's 1 stretch", "It")
  } else {
    ("There are {silences.size.with_commas()} stretches", "The longest")
  }

  began = recording.clock_at(longest.first_sample)
  "{count} of over {short_silence_seconds} s with no readings at any station, which may hide a disturbance. "
    + "{which} began at {began} and lasted {duration(recording.seconds_in(longest.samples))}."
}
