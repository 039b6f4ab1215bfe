// Finds a recording's disturbances. The search here only proposes moments to look at. What each
// one is called comes from `Sighting`, which asks the stations again.
import ../readings/recording { Recording, Station }
import ../readings/roster { Region }
import ./durations {
  lead_seconds, longest_recovery_seconds, quiet_seconds, shortest_grid_wide_seconds,
}
import ./reversals { Legs, Moment }
import ./sighting {
  Direction, Sighting, Threshold, has_true_shares, is_backed_by_frequency, is_backed_by_inertia,
  is_borne_out, is_true_to, motion_of,
}

// The time that a disturbance is given to reach the farthest station.
const spread_seconds = 3

pub data Disturbance {
  // Its position among the recording's, which it's given once they've all been found.
  key id: Int = 0,
  first_sample: Int,
  last_sample: Int,
  sighting: Sighting,
  reversal: Reversal? = none,
}

// A disturbance's part in a rise that's outdone by a fall, or the same upside down. The search has
// weighed the one against the other without their kicks, so neither is named for one.
pub type Reversal =
  // It's the rise, or else a fall that came too soon for its rise to be listed.
  | opens
  // It's the fall, and `after` is the last sample of the rise that it cuts short.
  | cuts_in(after: Int)

// Until this sample, a jump at one station is taken as part of the disturbance, and isn't listed.
pub fn Disturbance.quiet_from(self, rate: Int) -> Int { @last_sample + quiet_seconds * rate }

// Whether a jump is part of it, or else its leading edge or its tail.
fn Disturbance.takes_in(self, sample: Int, rate: Int) -> Bool {
  @first_sample - spread_seconds * rate <= sample <= @quiet_from(rate)
}

// It took in grid-wide jumps from after its first minute, which may have had causes of their own.
pub fn Disturbance.runs_on(self, rate: Int) -> Bool {
  @sighting.scope == :grid_wide and @last_sample > @first_sample + shortest_grid_wide_seconds * rate
}

// What has become of `was` among those that were `found` with other regions: itself, or else one
// that several stations saw and that takes in its start. That start can move, so the nearest may
// only be one station's jump beside it.
pub fn successor_of(was: Disturbance, found: [Disturbance], rate: Int) -> Int? {
  start = was.first_sample
  covering = found.filter(it => {
    if it.sighting.scope == :one_station { return it.first_sample == start }
    it.takes_in(start, rate)
  })

  covering.min_by(it => (it.first_sample - start).abs())?.id
}

// They may be one disturbance, noticed at two moments as it spread.
pub fn Disturbance.begins_with(self, other: Disturbance, rate: Int) -> Bool {
  (@first_sample - other.first_sample).abs() <= spread_seconds * rate
}

// How many stations are jumping each way, at every sample.
data Tally { falling: List<u16>, rising: List<u16> }

data Episode { first: Size, last: Size }

// With no `regions`, every station counts alike.
pub fn find_disturbances(
  recording: Recording,
  threshold: Threshold,
  regions: [Region] = [],
) -> List<Disturbance> {
  claim every disturbance in result { is_true_to(disturbance.sighting, recording, threshold) }
  claim every disturbance in result { is_borne_out(disturbance.sighting, recording, threshold) }
  claim every disturbance in result {
    has_true_shares(disturbance.sighting, recording, threshold, regions)
  }

  claim every disturbance in result {
    is_backed_by_inertia(disturbance.sighting, recording, threshold, regions)
  }

  claim every disturbance in result {
    is_backed_by_frequency(disturbance.sighting, recording, threshold, regions)
  }

  jumps = recording.every_station().map(station => jumps_at(recording, station, threshold))
  search = Search {
    recording,
    threshold,
    regions,
    tally: count_jumps(jumps, recording.sample_count),
  }

  shared = samples_with_several_jumps(search.tally)

  // Wider disturbances are found first, so that a faulty meter can never hide one.
  var found = search.grid_wide(shared)
  regional = search.regional(outside(found, shared, recording.rate))
  found.append(regional)
  lone = jumps.flat_map(own => search.lone(own, found))
  found.append(lone)
  found.sort_by(it => it.first_sample)
  for position, edit it in found { it.id = position }

  found
}

data Search { recording: read Recording, threshold: Threshold, regions: [Region], tally: Tally }

// Every disturbance is made here, by asking the stations again at its `peak`.
fn Search.judge(self, episode: Episode, peak: Moment, reversal: Reversal? = none) -> Disturbance {
  claim @has_judged(result.sighting)

  Disturbance {
    first_sample: episode.first,
    last_sample: episode.last,
    sighting: Sighting(@recording, peak.sample, peak.direction, @threshold, @regions),
    reversal,
  }
}

// All that `find_disturbances` claims of a sighting.
spec fn Search.has_judged(self, sighting: Sighting) -> Bool {
  is_true_to(sighting, @recording, @threshold)
    and is_borne_out(sighting, @recording, @threshold)
    and has_true_shares(sighting, @recording, @threshold, @regions)
    and is_backed_by_inertia(sighting, @recording, @threshold, @regions)
    and is_backed_by_frequency(sighting, @recording, @threshold, @regions)
}

// `shared` has the samples at which several stations are jumping.
fn Search.grid_wide(self, shared: [Size]) -> List<Disturbance> {
  claim every it in result { @has_judged(it.sighting) }

  (rate, open) = (@recording.rate, @regions.filter(it => not it.stations.is_empty()))
  moments = shared.filter_map(sample => Moment {
    sample,
    direction: try grid_wide_way(@recording, @tally, sample, @threshold, open),
  })

  var found = List<Disturbance>(), rest = moments[..], cut_in: Reversal? = none
  while not rest.is_empty() {
    var episode = first_grid_wide_episode(rest, rate)
    later = since(rest, episode.last + 1)
    next_lead =
      later.first().map(it => it.sample - lead_seconds * rate) else @recording.sample_count
    to = min(next_lead, episode.last + longest_recovery_seconds * rate)
    legs = Legs(@recording, rest[..rest.size - later.size], to, @threshold, open)
    if legs.next is some(it) { episode.last = it.start }
    named = since(rest, legs.own?.noticed.sample else episode.first)
    reversal = cut_in else legs.own.map(_ => Reversal.opens)
    found.push(@judge(episode, widest_moment(@tally, episode, named, rate), reversal))
    cut_in = legs.next.map(it => Reversal.cuts_in(it.start))
    rest = if legs.next is some(it) { since(rest, it.noticed.sample) } else { later }
  }

  found
}

// Stations that are still jumping when a grid-wide disturbance's time is up begin a new one.
fn Search.regional(self, shared: [Size]) -> List<Disturbance> {
  claim every it in result { @has_judged(it.sighting) }

  moments = shared.map(sample => Moment { sample, direction: @tally.direction(sample) })
  var found = List<Disturbance>()
  for episode in episodes_in(shared, @recording.rate) {
    peak = widest_moment(@tally, episode, since(moments, episode.first), @recording.rate)
    found.push(@judge(episode, peak))
  }

  found
}

// One station's jumps, but for those that begin in a `wider` disturbance.
fn Search.lone(self, jumps: Jumps, wider: [Disturbance]) -> List<Disturbance> {
  claim every it in result { @has_judged(it.sighting) }

  var found = List<Disturbance>()
  for episode in episodes_in((jumps.falls + jumps.rises).sorted(), @recording.rate) {
    if wider.any(it => it.takes_in(episode.first, @recording.rate)) { continue }
    direction: Direction = if jumps.falls.has(episode.first) { :fall } else { :rise }
    found.push(@judge(episode, Moment { sample: episode.first, direction }))
  }

  found
}

fn first_grid_wide_episode(moments: [Moment], rate: Int) -> Episode {
  first = moments[0].sample
  var last: Size = first + shortest_grid_wide_seconds * rate
  for moment in moments {
    if moment.sample > last + quiet_seconds * rate { break }
    last = max(last, moment.sample)
  }

  Episode { first, last }
}

fn since(moments: [Moment], sample: Int) -> [Moment] {
  moments[moments.partition_point(it => it.sample < sample)..]
}

// The samples at which one station is jumping.
data Jumps { falls: List<Size> = [], rises: List<Size> = [] }

fn jumps_at(recording: Recording, station: Int, threshold: Threshold) -> Jumps {
  source = recording.stations[station]
  var jumps = Jumps {}
  for sample in 0..recording.sample_count {
    match motion_of(source, sample, recording.rate, threshold) {
      :jumped(:fall) => jumps.falls.push(sample)
      :jumped(:rise) => jumps.rises.push(sample)
      :steady | :unknown => continue
    }
  }

  jumps
}

fn count_jumps(jumps: [Jumps], sample_count: Size) -> Tally {
  nobody = List.filled(sample_count, u16(0))
  var tally = Tally { falling: nobody, rising: nobody }
  for own in jumps {
    for sample in own.falls { tally.falling[sample] += 1 }
    for sample in own.rises { tally.rising[sample] += 1 }
  }

  tally
}

fn Tally.direction(self, sample: Size) -> Direction {
  if @falling[sample] >= @rising[sample] { :fall } else { :rise }
}

fn Tally.jumping(self, sample: Size, direction: Direction) -> Int {
  if direction == :fall { @falling[sample] } else { @rising[sample] }
}

fn samples_with_several_jumps(tally: Tally) -> List<Size> {
  var samples = List<Size>()
  for sample in 0..tally.falling.size {
    if tally.falling[sample] + tally.rising[sample] >= 2 { samples.push(sample) }
  }

  samples
}

// Which way the jump at a sample is grid-wide, if it is. With regions, that may be the way that
// fewer stations go.
fn grid_wide_way(
  recording: Recording,
  tally: Tally,
  sample: Size,
  threshold: Threshold,
  regions: [Region],
) -> Direction? {
  most = tally.direction(sample)
  if Sighting(recording, sample, most, threshold, regions).scope == :grid_wide { return most }
  other = most.opposite()
  if regions.is_empty() or tally.jumping(sample, other) == 0 { return none }
  if Sighting(recording, sample, other, threshold, regions).scope == :grid_wide {
    other
  } else {
    none
  }
}

// Joins samples, which are in order, into stretches that have quiet between them.
fn episodes_in(samples: [Size], rate: Int) -> List<Episode> {
  var episodes = List<Episode>()
  for sample in samples {
    if episodes.last() is some(latest) and sample <= latest.last + quiet_seconds * rate {
      episodes[episodes.size - 1].last = sample
    } else {
      episodes.push(Episode { first: sample, last: sample })
    }
  }

  episodes
}

// The samples that none of `wider` takes in. Those are in order.
fn outside(wider: [Disturbance], samples: [Size], rate: Int) -> List<Size> {
  samples.filter(sample => {
    next = wider.partition_point(it => it.quiet_from(rate) < sample)
    not (wider.get(next)?.takes_in(sample, rate) else false)
  })
}

// Picks the sample, of those that open `moments`, at which the most stations agree with the first.
fn widest_moment(tally: Tally, episode: Episode, moments: [Moment], rate: Int) -> Moment {
  (first, direction) = (moments[0].sample, moments[0].direction)
  var peak = first
  for it in moments {
    if it.sample > min(first + spread_seconds * rate, episode.last) { break }
    is_wider = tally.jumping(it.sample, direction) > tally.jumping(peak, direction)
    if is_wider and it.direction == direction { peak = it.sample }
  }

  Moment { sample: peak, direction }
}

// The harm to rule out, in words that owe nothing to the rule for a jump. Say that each meter keeps
// to a level of its own but for spikes, and that no two are ever off their levels at once. Then
// nothing has happened at two stations, however large the spikes are and however they're spaced.
pub proof fn spikes_in_turn_are_not_shared(
  recording: Recording,
  levels: [Int],
  threshold: Threshold,
  regions: [Region],
) {
  require levels.size == recording.stations.size
  require every i, station in recording.stations {
    only_spikes(station, levels[i], recording.rate, threshold)
  }

  require every i, station in recording.stations {
    every j, other in recording.stations {
      every sample in 0..station.readings.size {
        if is_off(station, sample, levels[i], threshold) {
          i == j or not is_off(other, sample, levels[j], threshold)
        }
      }
    }
  }

  claim if find_disturbances(recording, threshold, regions) returns found {
    every disturbance in found { disturbance.sighting.scope == :one_station }
  }
}

// Noise of under a quarter of the threshold doesn't count, and nor does a missed reading.
spec fn is_off(station: Station, sample: Int, level: Int, threshold: Int) -> Bool {
  0 <= sample < station.readings.size
    and station.readings[sample] != 0
    and 4 * (Int(station.readings[sample]) - level).abs() >= threshold
}

// A second after it's been off its level, it isn't.
spec fn only_spikes(station: Station, level: Int, rate: Int, threshold: Int) -> Bool {
  every sample in 0..station.readings.size {
    not (is_off(station, sample, level, threshold)
      and is_off(station, sample + rate, level, threshold))
  }
}
