// Finds a fall that comes in the time of a smaller rise, and would otherwise be in no figure. It's
// all the same upside down.
import ../readings/recording { Rate, Recording, whole_microhertz }
import ../readings/roster { Region }
import ./durations { lead_seconds, least_search_seconds }
import ./fall { find_extreme, longest_dip }
import ./glitches { first_glitch }
import ./kicks { Steadied, longest_kick }
import ./sighting { Direction, Sighting, Threshold, jump_seconds }
import ./starts { corner_of }
import ./trace { Trace, mean_hertz }
import ./weighting { common_frequency }

// A rise and a fall that begin within this time of each other are one disturbance.
const together_seconds = 2

// The rise counts until this long after that point, or a surge or a swing could cut it in two.
const look_on_seconds = 10

// A sample at which there's a grid-wide jump.
pub data Moment { sample: Size, direction: Direction }

// A rise or a fall that isn't just a kick. `start` is the last sample before it, and `run` is the
// position of the run of jumps that it was noticed in.
pub data Leg { noticed: Moment, start: Int, level_hertz: F64, run: Size }

// `own` is what a disturbance is to be named for, and `next` is a larger one that cuts it short.
// With no reversal it has neither. If it began with a kick, it's left to its study to name it.
pub data Legs { own: Leg? = none, next: Leg? = none }

// `moments` are a disturbance's, in order, and the frequency is followed until just before `to`.
pub fn Legs.new(
  recording: Recording,
  moments: [Moment],
  to: Int,
  threshold: Threshold,
  regions: [Region],
) -> Legs {
  if moments.all(it => it.direction == moments[0].direction) { return Legs {} }
  zigzag = Zigzag(recording, moments, to, threshold, regions)
  first = zigzag.first_leg() else return Legs {}
  (own, next) = zigzag.settle(first)
  has_reversed = own.run != first.run or next is not none
  began_with_kick = first.noticed != moments[0]
  Legs { own: if has_reversed and not began_with_kick { own } else { none }, next }
}

// A disturbance that has grid-wide jumps both ways, and the common frequency of its sound stations.
data Zigzag {
  recording: read Recording,
  regions: [Region],
  threshold: Threshold,
  runs: List<List<Moment>>,
  to: Int,
  stations: List<Int>,
  common: Trace,
}

fn Zigzag.new(
  recording: Recording,
  moments: [Moment],
  to: Int,
  threshold: Threshold,
  regions: [Region],
) -> Zigzag {
  from = moments[0].sample - lead_seconds * recording.rate
  runs = runs_of(moments, recording.rate)
  stations = sound_stations(recording, from, to)
  common = common_frequency(recording, regions, stations, from, to)
  Zigzag { recording, regions, threshold, runs, to, stations, common }
}

fn Zigzag.first_leg(self) -> Leg? {
  for run in 0..@runs.size {
    if @leg_in(run) is some(leg) { return leg }
  }

  none
}

// A larger leg takes the place of one that it began together with. This gives the one that's left,
// and any larger one that began apart from it.
fn Zigzag.settle(self, first: Leg) -> (Leg, Leg?) {
  var own = first
  loop {
    larger = @first_to_outdo(own) else return (own, none)
    together_until = max(own.start + together_seconds * @recording.rate, own.noticed.sample)
    if larger.start > together_until { return (own, larger) }
    own = larger
  }
}

// The first later leg that goes farther the other way.
fn Zigzag.first_to_outdo(self, leg: Leg) -> Leg? {
  var excursion = Excursion { leg, through: leg.start }
  for run in leg.run + 1..@runs.size {
    first = @runs[run][0]
    if first.direction == leg.noticed.direction { continue }
    is_outdone =
      excursion.is_outdone(@common, first.sample, @end_of(run), @recording.rate, @threshold)
    if is_outdone and @leg_in(run) is some(larger) { return larger }
  }

  none
}

// A run's fall is followed until the next one the same way may have begun.
fn Zigzag.end_of(self, run: Size) -> Int {
  next: read List<Moment>? =
    @runs[run + 1..].first_where(it => it[0].direction == @runs[run][0].direction)
  next.map(it => it[0].sample - jump_seconds * @recording.rate) else @to
}

// It's none if the run is only a kick.
fn Zigzag.leg_in(self, run: Size) -> Leg? {
  (moments, rate) = (@runs[run][..], @recording.rate)
  steady = Steadied.round_jump(@recording, moments[0].sample, moments[moments.size - 1].sample)
  noticed = try moments.first_where(it => {
    Sighting(steady.recording, it.sample - steady.offset, it.direction, @threshold, @regions).scope
      == :grid_wide
  })

  common = common_frequency(steady.recording, @regions, @stations, 0, steady.recording.sample_count)
    .moved(steady.offset)
  corner = corner_of(common, noticed.sample, noticed.sample, noticed.direction, rate)
  before = corner else (noticed.sample - jump_seconds * rate)
  Leg {
    noticed,
    start: corner else noticed.sample,
    level_hertz: try mean_hertz(common.points(before - rate, before)),
    run,
  }
}

// A meter's own jump could pass for the rise or the fall. If they all have one, they're all kept.
fn sound_stations(recording: Recording, from: Int, to: Int) -> List<Int> {
  all = recording.every_station()
  sound = all.filter(station => first_glitch(recording, station, from, to) is none)
  if sound.is_empty() { all } else { sound }
}

// Jumps the same way that have no pause of over 0.5 s. They're in the order in which they begin.
fn runs_of(moments: [Moment], rate: Rate) -> List<List<Moment>> {
  var runs = List<List<Moment>>(), latest = Map<Direction, Int>()
  for moment in moments {
    if latest.get(moment.direction) is some(position)
        and runs[position].last() is some(last)
        and moment.sample - last.sample <= rate / 2 {
      runs[position].push(moment)
    } else {
      latest[moment.direction] = runs.size
      runs.push([moment])
    }
  }

  runs
}

// How far a rise has gone above its level, as far as the sample `through`, and how far the falls
// since it began have gone below. Both are in microhertz.
data Excursion { leg: Leg, through: Int, above: F64 = 0.0, below: F64 = 0.0 }

// Whether a fall from `from` until just before `to` goes farther below than the rise goes above.
fn Excursion.is_outdone(
  edit self,
  common: Trace,
  from: Int,
  to: Int,
  rate: Rate,
  threshold: Threshold,
) -> Bool {
  way = @leg.noticed.direction.opposite()
  lasting = common.despiked(from, to, longest_dip(rate))
  (lowest, _) =
    find_extreme(lasting, from - 1, from + least_search_seconds * rate, way, rate) else return false

  end = lowest.sample + look_on_seconds * rate
  for point in common.despiked(@through, end, longest_kick(rate)).points(@through, end) {
    @above = max(@above, @height_of(point.hertz))
  }

  // In a swing that lasts, it has already been nearly as far both ways.
  depth = -@height_of(lowest.hertz)
  is_farther = depth > @above and depth > min(@above, @below) + F64(threshold) / 2.0
  (@through, @below) = (max(@through, end), max(@below, depth))
  is_farther
}

fn Excursion.height_of(self, hertz: F64) -> F64 {
  whole_microhertz(@leg.noticed.direction.sign() * (hertz - @leg.level_hertz))
}
