// Everything that's measured about one disturbance.
import ../readings/recording { Recording, whole_microhertz }
import ../readings/roster { Region }
import ./arrivals { Timing, calm_ends_seconds_before, is_between_readings, time_arrivals }
import ./disturbances { Disturbance, find_disturbances }
import ./durations { lead_seconds, longest_recovery_seconds }
import ./fall { Fall, has_its_extreme, measure_fall }
import ./gaps {
  Gap, are_missed, bridged, first_long_gap, longest_short_gap, with_short_gaps_bridged,
}
import ./kicks { Kick, Steadied }
import ./members { LeftOut, dropped_of, has_readings, left_out_of, members_of }
import ./parting { Watched }
import ./ranking { Arrival, Ranked, is_ranking, rank }
import ./sighting { Sighting, Threshold }
import ./spread { Reading, Spread, wide_spread }
import ./starts { Start }
import ./swings { Mode, Swings, find_swings }
import ./trace { Trace }
import ./weighting {
  RegionTrace, average_until_dropped, blend, is_blank_without_members, region_traces,
  common_frequency,
}

// Only this file can make or change one, so its claims hold of whatever is shown or downloaded.
pub type Study {
  pub readonly disturbance: Disturbance,
  pub readonly threshold: Threshold,
  // What it's named for. It's the disturbance's own, unless that was a kick against its fall.
  pub readonly sighting: Sighting,
  // Times are counted from here, though its fall may have a start of its own. For a grid-wide
  // disturbance it's the sample before the first arrival, unless the common frequency shows better,
  // and for others the one at which it was noticed.
  pub readonly onset: Int,
  // The stations whose average is the common frequency.
  pub readonly members: List<Int>,
  pub readonly left_out: List<LeftOut>,
  pub readonly common: Trace,
  // With regions, a disturbance that has a fall has each one's own frequency too.
  pub readonly regions: List<RegionTrace> = [],
  // The members that it only has for a time, since they go wrong later on.
  dropped: List<Watched> = [],
  // Only a grid-wide disturbance has a fall and arrivals, and one station's jump has no swings.
  pub readonly fall: Fall? = none,
  // The fall's onset comes from an arrival or a corner, and not just from when it was noticed.
  pub readonly is_fall_timed: Bool = false,
  // The common frequency's stations were too far apart at the lowest point.
  pub readonly spread: Spread? = none,
  // The first sample of each kick that was passed over.
  pub readonly kicks: List<Int> = [],
  // Every sample that the common frequency lost to one.
  pub readonly passed_over: List<Int> = [],
  pub readonly is_only_kick: Bool = false,
  // Each station's first long gap that may have moved the lowest point or the recovery.
  pub readonly gaps: List<Gap> = [],
  pub readonly arrivals: List<Ranked> = [],
  // The members that have no arrival and missed readings at the start, so may have been the first.
  pub readonly unseen: List<Int> = [],
  pub readonly band_hertz: F64 = 0.0,
  pub readonly swings: Swings? = none,
}
  claim is_ranking(@arrivals)
  claim @sighting.scope == @disturbance.sighting.scope
  claim if @is_only_kick { @sighting.scope == :grid_wide and @fall is none }
  claim if @fall is some(fall) {
    has_its_extreme(fall, @common)
      and fall.direction == @sighting.direction
      and @sighting.scope == :grid_wide
  }
  claim every sample in @passed_over { @common.at(sample) is none }
  claim every it in @regions { is_blank_without_members(it, @members) }
  claim every station in @members {
    every it in @left_out { it.station != station }
  }

pub fn Study.modes(self) -> List<Mode> { @swings?.modes else [] }

// The first sample from `from` to `through` at which a region has no station in the common
// frequency. A kick that's passed over leaves every region without a value, but doesn't make one
// missing.
pub fn Study.first_missing(self, region: RegionTrace, from: Int, through: Int) -> Int? {
  claim (result is none) == every sample in from..=through { not @lacks(region, sample) }
  claim if result is some(first) {
    from <= first <= through
      and @lacks(region, first)
      and every sample in from..first { not @lacks(region, sample) }
  }

  for sample in from..=through {
    if region.trace.at(sample) is none and not @passed_over.has(sample) { return sample }
  }

  none
}

pub spec fn Study.lacks(self, region: RegionTrace, sample: Int) -> Bool {
  region.trace.at(sample) is none and not @passed_over.has(sample)
}

// `threshold` and `regions` are those by which the disturbances were found. With no regions, every
// station counts alike.
pub fn study(
  recording: Recording,
  disturbances: [Disturbance],
  position: Size,
  threshold: Threshold,
  regions: [Region] = [],
) -> Study {
  spec chosen = disturbances[position]
  spec later = disturbances[position + 1..]
  claim result.disturbance == chosen

  // Every arrival that was timed is ranked, once, and no gap fixes one.
  claim if chosen.sighting.scope == :grid_wide and not result.is_renamed() {
    lead = chosen.first_sample - lead_seconds * recording.rate
    unsound =
      left_out_of(recording, chosen, lead, end_of(recording, chosen, later, threshold, regions))
    is_permutation(
      result.arrivals.map(row => row.arrival),
      timing_of(recording, chosen, unsound).arrivals,
    )
  }

  claim if result.is_renamed() {
    has_arrivals_past_kicks(result, recording, regions)
  } else {
    result.sighting == chosen.sighting
  }

  claim every row in result.arrivals { is_between_readings(recording, row.arrival) }

  // The search for the lowest point, and the gaps and kicks that are in it.
  claim is_searched_far_enough(result, recording.rate)
  claim if result.fall is not none {
    is_recovery_end(result.common.end(), recording, chosen, later)
  }

  claim has_every_long_gap(result, recording) and has_no_false_gap(result, recording)
  claim if result.fall is not none {
    passes_over(
      result,
      Steadied.round_jump(recording, chosen.first_sample, result.common.end()).kicks,
    )
  }

  claim if result.fall is not none { result.has_each_of(regions) }

  disturbance = disturbances[position]
  from = disturbance.first_sample - lead_seconds * recording.rate
  to = end_of(recording, disturbance, disturbances[position + 1..], threshold, regions)
  left_out = left_out_of(recording, disturbance, from, to)
  members = members_of(recording, left_out)
  var result = Study {
    disturbance,
    threshold,
    sighting: disturbance.sighting,
    onset: disturbance.first_sample,
    members,
    left_out,
    common: common_frequency(recording, regions, members, from, to),
  }

  if is_grid_wide(disturbance) {
    result.start_with(timing_of(recording, disturbance, left_out), disturbance.first_sample)
    result.measure(recording, regions)

    // A fall has a reading, so the common frequency isn't empty and ends where it was asked to.
    prove if result.fall is not none { result.common.end() == min(to, recording.sample_count) }
  }

  if disturbance.sighting.scope != :one_station { result.fit_swings(recording, regions) }
  result
}

fn Study.fit_swings(edit self, recording: Recording, regions: [Region]) {
  open = regions.filter(it => not it.stations.is_empty())
  @swings = find_swings(recording, @members, @fall?.onset else @onset, @threshold, open)
}

spec fn Study.has_each_of(self, regions: [Region]) -> Bool {
  @regions.size == regions.size and every i, it in @regions { it.region == regions[i] }
}

spec fn Study.is_renamed(self) -> Bool { @sighting.direction != @disturbance.sighting.direction }

// Its stations, its shares and its arrivals are those of a jump that's left without the kicks.
spec fn has_arrivals_past_kicks(found: Study, recording: Recording, regions: [Region]) -> Bool {
  steady = Steadied.round_jump(recording, found.disturbance.first_sample, found.common.end())
  any jump in find_disturbances(steady.recording, found.threshold, regions) {
    found.sighting.along == jump.sighting.along
      and found.sighting.shares == jump.sighting.shares
      and is_permutation(
        found.arrivals.map(row => row.arrival),
        timing_past_kicks(steady, jump, found.left_out).arrivals,
      )
  }
}

// The search for the lowest point covers the disturbance, 10 s more, and a minute after the point,
// unless the common frequency ends first.
spec fn is_searched_far_enough(found: Study, rate: Int) -> Bool {
  fall = found.fall else return true
  wanted = max(found.disturbance.last_sample + 10 * rate, fall.extreme.sample + 60 * rate)
  fall.searched_through >= min(wanted, found.common.end() - 1)
}

// It's followed for 15 minutes at most, and only the end of the readings or a later grid-wide
// disturbance stops it sooner.
spec fn is_recovery_end(
  end: Int,
  recording: Recording,
  disturbance: Disturbance,
  later: [Disturbance],
) -> Bool {
  latest = disturbance.first_sample + 15 * 60 * recording.rate
  end <= latest
    and (end == latest or end == recording.sample_count or any next in later {
      next.sighting.scope == :grid_wide
        and if next.reversal is some(:cuts_in(last)) {
          end == last + 1
        } else {
          end == next.first_sample - 10 * recording.rate
        }
    })
}

// If a station that isn't left out has a gap of over 0.2 s which reaches into the stretch that was
// searched, or comes before the recovery was seen, then that gap or an earlier one of the station's
// is listed.
spec fn has_every_long_gap(found: Study, recording: Recording) -> Bool {
  fall = found.fall else return true
  short_gap = recording.rate / 5
  recovered = if fall.nine_tenths_back is some(it) {
    it.sample + 3 * recording.rate
  } else {
    found.common.end() - 1
  }

  every station, source in recording.stations {
    every first in fall.onset + 1 - short_gap..=max(fall.searched_through, recovered) {
      if found.left_out.all(it => it.station != station)
          and are_missed(source, first, first + short_gap) {
        any gap in found.gaps { gap.station == station and gap.first_sample <= first }
      }
    }
  }
}

// Each one that's listed is a gap of over 0.2 s, which began at just that sample.
spec fn has_no_false_gap(found: Study, recording: Recording) -> Bool {
  short_gap = recording.rate / 5
  every gap in found.gaps {
    0 <= gap.station < recording.stations.size
      and are_missed(
        recording.stations[gap.station],
        gap.first_sample,
        gap.first_sample + short_gap,
      )
      and not are_missed(recording.stations[gap.station], gap.first_sample - 1, gap.first_sample)
  }
}

// The common frequency has no value in a kick that two stations share, so the lowest point isn't in
// one. Each that begins before the search ends is listed.
spec fn passes_over(found: Study, kicks: [Kick]) -> Bool {
  fall = found.fall else return true
  every kick in kicks {
    if kick.stations.size >= 2 {
      (every sample in kick.samples {
        found.common.at(sample) is none and sample != fall.extreme.sample
      })
        and if kick.samples.first() is some(start) and start <= fall.searched_through {
          found.kicks.has(start)
        }
    }
  }
}

fn is_grid_wide(disturbance: Disturbance) -> Bool { disturbance.sighting.scope == :grid_wide }

fn end_of(
  recording: Recording,
  disturbance: Disturbance,
  later: [Disturbance],
  threshold: Threshold,
  regions: [Region],
) -> Int {
  claim is_recovery_end(result, recording, disturbance, later)

  latest = disturbance.first_sample + longest_recovery_seconds * recording.rate
  for next in later {
    end = if next.reversal is some(:cuts_in(after)) {
      after + 1
    } else {
      next.first_sample - lead_seconds * recording.rate
    }

    if end >= latest { break }
    if not is_grid_wide(next) { continue }
    steady = Steadied.round_jump(recording, next.first_sample, next.last_sample)
    if find_disturbances(steady.recording, threshold, regions).any(is_grid_wide) { return end }
  }

  latest
}

fn Study.start_with(edit self, timing: Timing, noticed: Int) {
  claim is_permutation(@arrivals.map(row => row.arrival), timing.arrivals)
  claim every row in @arrivals {
    timing.arrivals.has(row.arrival) and @onset < row.arrival.sample
  }

  @arrivals = rank(timing.arrivals)
  @onset = (@arrivals.first()?.arrival.sample else noticed) - 1
  @band_hertz = timing.band_hertz
}

// A glitch only spoils an arrival if it comes first. The station nearest a trip often spikes as
// the trip reaches it, and that's the very one whose arrival matters most.
fn timing_of(recording: Recording, disturbance: Disturbance, left_out: [LeftOut]) -> Timing {
  noticed = disturbance.first_sample
  spoiled = left_out.filter(it => match it.reason {
    :glitched(sample) => sample < noticed - recording.rate
    :parted(_) => false
    else => true
  })

  time_arrivals(recording, members_of(recording, spoiled), noticed, disturbance.sighting.direction)
}

fn timing_past_kicks(steady: Steadied, jump: Disturbance, left_out: [LeftOut]) -> Timing {
  timing = timing_of(steady.recording, jump, left_out.map(it => it.moved(-steady.offset)))
  arrivals = timing.arrivals.map(it => Arrival { ..it, sample: it.sample + steady.offset })
  Timing { ..timing, arrivals }
}

// A kick can sway which way a disturbance seems to go, when it begins and which stations seem
// sound. So it's found again, as `jump`, in a copy of the readings that has no kicks, unless
// the search has already seen past them.
fn Study.measure(edit self, recording: Recording, regions: [Region]) {
  proved require @fall is none and @gaps.is_empty() and @passed_over.is_empty()
  proved require @common.first >= @disturbance.first_sample - 10 * recording.rate
  proved require @common.end() <= max(@common.first, recording.sample_count)
  proved require @sighting == @disturbance.sighting
    and @sighting.scope == :grid_wide
    and not @is_only_kick
  proved require every row in @arrivals { is_between_readings(recording, row.arrival) }
  claim @disturbance == old @disturbance
  claim if @is_renamed() {
    has_arrivals_past_kicks(self, recording, regions)
  } else {
    @sighting == old @sighting and @arrivals == old @arrivals
  }

  claim every row in @arrivals { is_between_readings(recording, row.arrival) }
  claim @common.end() == old @common.end()
  claim if @fall is not none { @has_each_of(regions) }
  claim is_searched_far_enough(self, recording.rate)
  claim has_every_long_gap(self, recording) and has_no_false_gap(self, recording)
  claim passes_over(
    self,
    Steadied.round_jump(recording, @disturbance.first_sample, @common.end()).kicks,
  )

  (rate, quiet_from) = (recording.rate, @disturbance.quiet_from(recording.rate))
  steady = Steadied.round_jump(recording, @disturbance.first_sample, @common.end())
  shared = steady.kicks.filter(kick => kick.is_shared())
  found = find_disturbances(steady.recording, @threshold, regions)
  offset = steady.offset
  jump = past_kicks(@disturbance, found, offset) else {
    // Meters' own spikes can line up as a grid-wide jump too.
    @kicks = starts_of(shared, quiet_from)
    if @kicks.is_empty() { @kicks = starts_of(steady.kicks, quiet_from) }
    @is_only_kick = true
    return
  }

  @choose_common(steady, jump, found.filter(it => it.first_sample > jump.first_sample), regions)
  if jump.sighting.direction != @sighting.direction {
    @sighting = jump.sighting.moved(offset)
    @start_with(timing_past_kicks(steady, jump, @left_out), offset + jump.first_sample)
  }

  @passed_over = shared.flat_map(kick => kick.samples)
  @common.pass_over(@passed_over)
  for edit it in @regions { it.trace.pass_over(@passed_over) }
  prove every kick in steady.kicks {
    if kick.stations.size >= 2 {
      every sample in kick.samples { @passed_over.has(sample) }
    }
  }

  start = Start(steady.recording, regions, @members, jump, @threshold)
  onset = offset + start.sample
  @is_fall_timed = start.is_timed

  through = max(quiet_from, offset + jump.quiet_from(rate))
  @fall = measure_fall(@common, onset, through, jump.sighting.direction, rate)
  fall = @fall else return
  @kicks = starts_of(shared, fall.measured_through(@common, rate))
  @spread = @spread_at_extreme(steady, fall)
  @unseen = @members.filter(station => @may_have_been_first(recording, station))
  @gaps = recording.every_station().filter_map(station => @gap_at(recording, station, jump, offset))
  if @onset == offset + start.before_arrivals { @onset = onset }
}

// What it is in readings that have no kicks, and that begin at `offset`. `found` are theirs.
fn past_kicks(disturbance: Disturbance, found: [Disturbance], offset: Int) -> Disturbance? {
  if disturbance.reversal is not none { return disturbance.moved(-offset) }
  found.first_where(is_grid_wide)
}

// It goes by just the readings that the lowest point is the average of.
fn Study.spread_at_extreme(self, steady: Steadied, fall: Fall) -> Spread? {
  (sample, longest) = (fall.extreme.sample, longest_short_gap(steady.recording.rate))
  readings = @members
    .filter(station => not @dropped.any(it => it.station == station and it.until <= sample))
    .filter_map(station => Reading {
      station,
      microhertz: try bridged(steady.recording.stations[station], sample - steady.offset, longest),
    })

  wide_spread(readings, whole_microhertz(fall.change_hertz().abs()).to_int_clamped())
}

// The first arrival is the sample after the onset, and one more would still be a tie.
fn Study.may_have_been_first(self, recording: Recording, station: Int) -> Bool {
  from = max(min(@disturbance.first_sample - calm_ends_seconds_before * recording.rate, @onset), 0)
  not @arrivals.any(row => row.arrival.station == station)
    and first_long_gap(recording.stations[station], from, @onset + 2, 0) is not none
}

fn starts_of(kicks: [Kick], through: Int) -> List<Int> {
  kicks.map(kick => kick.samples[0]).filter(sample => sample <= through)
}

// Neither a kick nor a short gap may put a station in or out. Its own spike still keeps it out.
fn Study.choose_common(
  edit self,
  steady: Steadied,
  jump: Disturbance,
  later: [Disturbance],
  regions: [Region],
) {
  proved require @fall is none and @passed_over.is_empty() and steady.offset <= @common.first
  proved require @common.end() <= max(@common.first, steady.offset + steady.recording.sample_count)
  claim @common.first == old @common.first and @common.end() == old @common.end()
  claim @has_each_of(regions)

  (from, to) = (@common.first - steady.offset, @common.end() - steady.offset)
  mended = with_short_gaps_bridged(steady.recording)
  spiked = @left_out.filter(it => {
    it.reason is :glitched(sample)
      and steady.kicks.any(kick => kick.stations == [it.station] and kick.samples.has(sample))
  })

  others = left_out_of(mended, jump, from, to)
    .filter(it => not spiked.any(own => own.station == it.station))
  @left_out = (spiked + others.map(it => it.moved(steady.offset))).sorted_by(it => it.station)
  @members = members_of(mended, @left_out)
  dropped = dropped_of(mended, jump, @members, from, to, later)
  own = region_traces(mended, regions, @members, dropped, from, to)
  whole = if regions.is_empty() {
    average_until_dropped(mended, @members, dropped, from, to)
  } else {
    blend(own, mended, from, to)
  }

  @common = whole.moved(steady.offset)
  @regions = own.map(it => RegionTrace { region: it.region, trace: it.trace.moved(steady.offset) })
  @dropped = dropped.map(it => Watched { ..it, until: it.until + steady.offset })
}

// A member's gap matters if it's in the stretch that was measured. A gap can also be why a station
// isn't a member, unless the station was silent throughout.
fn Study.gap_at(self, recording: Recording, station: Int, jump: Disturbance, offset: Int) -> Gap? {
  fall = try @fall
  seen = offset + jump.sighting.sample
  judged_until = offset + jump.first_sample + lead_seconds * recording.rate - 1
  (from, through) = match @left_out.first_where(it => it.station == station)?.reason {
    none => (fall.onset + 1, fall.measured_through(@common, recording.rate))
    some(:no_readings) if has_readings(recording, station, @common.first, @common.end()) =>
      (seen, seen)
    some(:saw_nothing) => (judged_until, judged_until)
    else => return none
  }

  longest = longest_short_gap(recording.rate)
  Gap {
    station,
    first_sample: try first_long_gap(recording.stations[station], from, through, longest),
  }
}
