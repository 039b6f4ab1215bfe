// Finds a fall that comes in the time of a smaller rise, and would otherwise be in no figure. It's
// all the same upside down.
import ../readings/recording { Rate, Recording, whole_microhertz }
import ../readings/roster { Region }
import ./durations { lead_seconds, least_search_seconds }
import ./fall { find_extreme, longest_dip }
import ./glitches { first_glitch }
import ./kicks { Steadied, longest_kick }
import ./sighting { Direction, Sighting, Threshold, jump_seconds }
import ./starts { corner_of }
import ./trace { Trace, mean_hertz }
import ./weighting { common_frequency }

// A rise and a fall that begin within this time of each other are one disturbance.
const together_seconds = 2

// The rise counts until this long after that point, or a surge or a swing could cut it in two.
const look_on_seconds = 10

// A sample at which there's a grid-wide jump.
pub data Moment { sample: Size, direction: Direction }

// A rise or a fall that isn't just a kick. `start` is the last sample before it.
pub data Leg { noticed: Moment, start: Int, level_hertz: F64 }

// `own` is what a disturbance is to be named for, and `next` is a larger one that cuts it short.
// With no reversal it has neither. If it began with a kick, it's left to its study to name it.
pub data Legs { own: Leg? = none, next: Leg? = none }

// `moments` are a disturbance's, in order, and the frequency is followed until just before `to`.
pub fn Legs.new(
  recording: Recording,
  moments: [Moment],
  to: Int,
  threshold: Threshold,
  regions: [Region],
) -> Legs {
  if moments.all(it => it.direction == moments[0].direction) { return Legs {} }
  from = moments[0].sample - lead_seconds * recording.rate
  stations = sound_stations(recording, from, to)
  common = common_frequency(recording, regions, stations, from, to)
  runs = runs_of(moments, recording.rate)

  var legs = Legs {}, excursion: Excursion? = none, began_with_kick = false
  for position, run in runs {
    if edit excursion is some(it) {
      if run[0].direction == it.leg.noticed.direction { continue }
      after: read List<Moment>? =
        runs[position + 1..].first_where(other => other[0].direction == run[0].direction)
      end = after.map(other => other[0].sample - jump_seconds * recording.rate) else to
      if not it.is_outdone(common, run[0].sample, end, recording.rate, threshold) { continue }
    }

    leg = leg_of(recording, run, stations, threshold, regions) else continue
    if excursion is some(it) {
      earlier = it.leg
      is_apart =
        leg.start > max(earlier.start + together_seconds * recording.rate, earlier.noticed.sample)
      if not began_with_kick {
        legs.own = if is_apart { earlier } else { leg }
      }

      if is_apart { return Legs { ..legs, next: leg } }
    } else {
      began_with_kick = leg.noticed != moments[0]
    }

    excursion = Excursion { leg, through: leg.start }
  }

  legs
}

// A meter's own jump could pass for the rise or the fall. If they all have one, they're all kept.
fn sound_stations(recording: Recording, from: Int, to: Int) -> List<Int> {
  all = recording.every_station()
  sound = all.filter(station => first_glitch(recording, station, from, to) is none)
  if sound.is_empty() { all } else { sound }
}

// Jumps the same way that have no pause of over 0.5 s. They're in the order in which they begin.
fn runs_of(moments: [Moment], rate: Rate) -> List<List<Moment>> {
  var runs = List<List<Moment>>(), latest = Map<Direction, Int>()
  for moment in moments {
    if latest.get(moment.direction) is some(position)
        and runs[position].last() is some(last)
        and moment.sample - last.sample <= rate / 2 {
      runs[position].push(moment)
    } else {
      latest[moment.direction] = runs.size
      runs.push([moment])
    }
  }

  runs
}

// It's none if the run is only a kick.
fn leg_of(
  recording: Recording,
  run: [Moment],
  stations: [Int],
  threshold: Threshold,
  regions: [Region],
) -> Leg? {
  (rate, margin) = (recording.rate, jump_seconds * recording.rate)
  steady = Steadied(
    recording,
    run[0].sample - lead_seconds * rate - margin,
    run[run.size - 1].sample + margin,
  )

  noticed = try run.first_where(it => {
    Sighting(steady.recording, it.sample - steady.offset, it.direction, threshold, regions).scope
      == :grid_wide
  })

  common = common_frequency(steady.recording, regions, stations, 0, steady.recording.sample_count)
    .moved(steady.offset)
  corner = corner_of(common, noticed.sample, noticed.sample, noticed.direction, rate)
  before = corner else (noticed.sample - margin)
  Leg {
    noticed,
    start: corner else noticed.sample,
    level_hertz: try mean_hertz(common.points(before - rate, before)),
  }
}

// How far a rise has gone above its level, as far as the sample `through`, and how far the falls
// since it began have gone below. Both are in microhertz.
data Excursion { leg: Leg, through: Int, above: F64 = 0.0, below: F64 = 0.0 }

// Whether a fall from `from` until just before `to` goes farther below than the rise goes above.
fn Excursion.is_outdone(
  edit self,
  common: Trace,
  from: Int,
  to: Int,
  rate: Rate,
  threshold: Threshold,
) -> Bool {
  way = @leg.noticed.direction.opposite()
  lasting = common.despiked(from, to, longest_dip(rate))
  (lowest, _) =
    find_extreme(lasting, from - 1, from + least_search_seconds * rate, way, rate) else return false

  end = lowest.sample + look_on_seconds * rate
  for point in common.despiked(@through, end, longest_kick(rate)).points(@through, end) {
    @above = max(@above, @height_of(point.hertz))
  }

  // In a swing that lasts, it has already been nearly as far both ways.
  depth = -@height_of(lowest.hertz)
  is_farther = depth > @above and depth > min(@above, @below) + F64(threshold) / 2.0
  (@through, @below) = (max(@through, end), max(@below, depth))
  is_farther
}

fn Excursion.height_of(self, hertz: F64) -> F64 {
  whole_microhertz(@leg.noticed.direction.sign() * (hertz - @leg.level_hertz))
}
