// The warnings that go with the figures.
import ./analysis/gaps { Gap }
import ./analysis/members { LeftOut }
import ./analysis/silences { Silence, short_silence_seconds }
import ./analysis/study { Study }
import ./readings/recording { Recording }
import ./wording { duration, hertz, list }

// What has to be read along with a disturbance's figures, on the page and in the findings.
pub fn notes(recording: Recording, found: Study, slope_samples: Int) -> List<Text> {
  claim every kick in found.kicks {
    result.size >= 1 and result[0].contains(recording.clock_at(kick))
  }

  claim every gap in found.gaps {
    any note in result { tells_of(note, recording, gap) }
  }

  is_fall = found.sighting.direction == :fall
  (extreme, dip) = if is_fall { ("lowest", "dip") } else { ("highest", "surge") }
  var all = List<Text>()
  times = list(found.kicks.map(sample => recording.clock_at(sample)))
  if found.is_only_kick {
    all.push("This was only a kick, at {times}, so there's no slope, {extreme} point or recovery.")
  } else if not found.kicks.is_empty() {
    kicks = if found.kicks.size == 1 { "A kick at {times} was" } else { "Kicks at {times} were" }
    all.push("{kicks} passed over.{own_start(recording, found).map(it => " {it}") else ""}")
  } else if own_start(recording, found) is some(note) {
    all.push(note)
  }

  if found.has_kick_in_slope(slope_samples) {
    all.push("A kick was passed over in the slope's window, so the slope may be off.")
  }

  if found.has_dip_in_slope(slope_samples) { all.push("A brief {dip} may have set the slope.") }
  if found.has_dip_at_extreme(recording.rate) {
    all.push("A brief {dip} may have set the {extreme} point and the recovery.")
  }

  if found.spread is some(it) {
    (high, low) = (it.highest.hertz(), it.lowest.hertz())
    names = list(recording.names([it.highest.station, it.lowest.station]))
    all.push(
      "{names} were {(1000.0 * (high - low)).to_fixed(0)} mHz apart at the {extreme} point, at {hertz(high)} and {hertz(low)}, so a bad meter may have set it."
    )
  }

  if found.fall is not none and not found.is_fall_timed {
    all.push(
      "No arrival could be timed, so the figures count from when it was noticed, which may be late."
    )
  }

  if not found.unseen.is_empty() {
    all.push(
      "{list(recording.names(found.unseen))} missed readings as it began, and may have been reached first."
    )
  }

  if found.disturbance.runs_on(recording.rate) {
    all.push(
      "Most stations kept jumping until {recording.clock_at(found.disturbance.last_sample)}. Anything that happened by then, even another trip, isn't listed by itself."
    )
  }

  for gap in found.gaps {
    (name, began) = (recording.stations[gap.station].name, recording.clock_at(gap.first_sample))
    is_later = found.fall is some(fall) and gap.first_sample > fall.searched_through
    figure = if is_later { "recovery" } else { "{extreme} point" }
    all.push("{name} has a gap in its readings from {began}, which may have moved the {figure}.")
  }

  all
}

pub spec fn tells_of(text: Str, recording: Recording, gap: Gap) -> Bool {
  if not (0 <= gap.station < recording.stations.size) { return false }
  (name, began) = (recording.stations[gap.station].name, recording.clock_at(gap.first_sample))
  text.contains("{name} has a gap in its readings from {began}")
}

// The heading goes by what the meters gave, so the figures may count from another moment.
fn own_start(recording: Recording, found: Study) -> Text? {
  fall = try found.fall
  if fall.onset == found.onset { return none }

  "The figures are for the {fall.direction.name} that began at {recording.clock_at(fall.onset)}, and count from then."
}

pub fn left_out(recording: Recording, it: LeftOut) -> Text {
  name = recording.stations[it.station].name
  match it.reason {
    :no_readings => "{name}, which had no readings"
    :saw_nothing => "{name}, which hardly moved"
    :glitched(sample) => "{name}, which jumped by itself at {recording.clock_at(sample)}"
    :parted(sample) => "{name}, which parted from the others at {recording.clock_at(sample)}"
    :jumped_alone => "{name}, to show what the rest did"
  }
}

pub fn silence_note(recording: Recording, silences: [Silence]) -> Text? {
  longest = try silences.max_by(it => it.samples)
  (count, which) = if silences.size == 1 {
    ("There's 1 stretch", "It")
  } else {
    ("There are {silences.size.with_commas()} stretches", "The longest")
  }

  began = recording.clock_at(longest.first_sample)
  "{count} of over {short_silence_seconds} s with no readings at any station, which may hide a disturbance. "
    + "{which} began at {began} and lasted {duration(recording.seconds_in(longest.samples))}."
}
