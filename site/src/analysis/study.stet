// Everything that's measured about one disturbance.
import ../readings/recording { Recording }
import ../readings/roster { Region }
import ./arrivals { Timing, is_between_readings }
import ./disturbances { Disturbance, find_disturbances }
import ./durations { lead_seconds, longest_recovery_seconds }
import ./fall { Fall, has_its_extreme, measure_fall }
import ./gaps { Gap, are_missed }
import ./kicks { Kick, Steadied }
import ./looks { FirstLook, SecondLook, is_jump_past_kicks, timing_of }
import ./members { LeftOut, left_out_of, members_of }
import ./ranking { Arrival, Ranked, is_ranking, rank }
import ./sighting { Sighting, Threshold }
import ./spread { Spread }
import ./swings { Mode, Swings, find_swings }
import ./trace { Trace }
import ./weak_spots { gaps_of, spread_at_extreme, unseen_of }
import ./weighting { RegionTrace, common_frequency, has_each, is_blank_without_members }

// Only this file can make or change one, so its claims hold of whatever is shown or downloaded.
pub type Study {
  pub readonly disturbance: Disturbance,
  pub readonly threshold: Threshold,
  // What it's named for. It's the disturbance's own, unless that was a kick against its fall.
  pub readonly sighting: Sighting,
  // The time that the heading, the list and the findings give it, and the chart counts from. The
  // figures count from the fall's `onset`, which is usually the same.
  pub readonly listed_at: Int,
  // The stations whose average is the common frequency.
  pub readonly members: List<Int>,
  pub readonly left_out: List<LeftOut>,
  pub readonly common: Trace,
  // With regions, a disturbance that has a fall has each one's own frequency too.
  pub readonly regions: List<RegionTrace> = [],
  // Only a grid-wide disturbance has a fall and arrivals, and one station's jump has no swings.
  pub readonly fall: Fall? = none,
  // The fall's onset comes from an arrival or a corner, and not just from when it was noticed.
  pub readonly is_fall_timed: Bool = false,
  // The common frequency's stations were too far apart at the lowest point.
  pub readonly spread: Spread? = none,
  // The first sample of each kick that was passed over.
  pub readonly kicks: List<Int> = [],
  // Every sample that the common frequency lost to one.
  pub readonly passed_over: List<Int> = [],
  pub readonly is_only_kick: Bool = false,
  // Each station's first long gap that may have moved the lowest point or the recovery.
  pub readonly gaps: List<Gap> = [],
  pub readonly arrivals: List<Ranked> = [],
  // The members that have no arrival and missed readings at the start, so may have been the first.
  pub readonly unseen: List<Int> = [],
  pub readonly band_hertz: F64 = 0.0,
  pub readonly swings: Swings? = none,
}
  claim is_ranking(@arrivals)
  claim @sighting.scope == @disturbance.sighting.scope
  claim if @is_only_kick { @sighting.scope == :grid_wide and @fall is none }
  claim if @fall is some(fall) {
    has_its_extreme(fall, @common)
      and fall.direction == @sighting.direction
      and @sighting.scope == :grid_wide
  }
  claim every sample in @passed_over { @common.at(sample) is none }
  claim every it in @regions { is_blank_without_members(it, @members) }
  claim every station in @members {
    every it in @left_out { it.station != station }
  }

pub fn Study.modes(self) -> List<Mode> { @swings?.modes else [] }

// The first sample from `from` to `through` at which a region has no station in the common
// frequency. A kick that's passed over leaves every region without a value, but doesn't make one
// missing.
pub fn Study.first_missing(self, region: RegionTrace, from: Int, through: Int) -> Int? {
  claim (result is none) == every sample in from..=through { not @lacks(region, sample) }
  claim if result is some(first) {
    from <= first <= through
      and @lacks(region, first)
      and every sample in from..first { not @lacks(region, sample) }
  }

  for sample in from..=through {
    if region.trace.at(sample) is none and not @passed_over.has(sample) { return sample }
  }

  none
}

pub spec fn Study.lacks(self, region: RegionTrace, sample: Int) -> Bool {
  region.trace.at(sample) is none and not @passed_over.has(sample)
}

// `threshold` and `regions` are those by which the disturbances were found. With no regions, every
// station counts alike.
pub fn study(
  recording: Recording,
  disturbances: [Disturbance],
  position: Size,
  threshold: Threshold,
  regions: [Region] = [],
) -> Study {
  spec chosen = disturbances[position]
  spec later = disturbances[position + 1..]
  claim result.disturbance == chosen

  // Every arrival that was timed is ranked, once, and no gap fixes one.
  claim if chosen.sighting.scope == :grid_wide and not result.is_renamed() {
    lead = chosen.first_sample - lead_seconds * recording.rate
    unsound =
      left_out_of(recording, chosen, lead, end_of(recording, chosen, later, threshold, regions))
    is_permutation(
      result.arrivals.map(row => row.arrival),
      timing_of(recording, chosen, unsound).arrivals,
    )
  }

  claim if result.is_renamed() {
    has_arrivals_past_kicks(result, recording, regions)
  } else {
    result.sighting == chosen.sighting
  }

  claim every row in result.arrivals { is_between_readings(recording, row.arrival) }

  // The search for the lowest point, and the gaps and kicks that are in it.
  claim is_searched_far_enough(result, recording.rate)
  claim if result.fall is not none {
    is_recovery_end(result.common.end(), recording, chosen, later)
  }

  claim has_every_long_gap(result, recording) and has_no_false_gap(result, recording)
  claim if result.fall is not none {
    passes_over(
      result,
      Steadied.round_jump(recording, chosen.first_sample, result.common.end()).kicks,
    )
  }

  claim if result.fall is not none { has_each(result.regions, regions) }

  disturbance = disturbances[position]
  end = end_of(recording, disturbance, disturbances[position + 1..], threshold, regions)
  first = FirstLook(recording, disturbance, end, threshold)
  var result = if is_grid_wide(disturbance) {
    grid_wide_study(recording, first, regions)
  } else {
    unmeasured(recording, first, regions)
  }

  if disturbance.sighting.scope != :one_station { result.fit_swings(recording, regions) }
  result
}

fn is_grid_wide(disturbance: Disturbance) -> Bool { disturbance.sighting.scope == :grid_wide }

fn end_of(
  recording: Recording,
  disturbance: Disturbance,
  later: [Disturbance],
  threshold: Threshold,
  regions: [Region],
) -> Int {
  claim is_recovery_end(result, recording, disturbance, later)

  latest = disturbance.first_sample + longest_recovery_seconds * recording.rate
  for next in later {
    end = if next.reversal is some(:cuts_in(after)) {
      after + 1
    } else {
      next.first_sample - lead_seconds * recording.rate
    }

    if end >= latest { break }
    if not is_grid_wide(next) { continue }
    steady = Steadied.round_jump(recording, next.first_sample, next.last_sample)
    if find_disturbances(steady.recording, threshold, regions).any(is_grid_wide) { return end }
  }

  latest
}

// With no second look, the first one's stations are the common frequency's.
fn unmeasured(recording: Recording, first: FirstLook, regions: [Region]) -> Study {
  members = members_of(recording, first.left_out)
  Study {
    disturbance: first.disturbance,
    threshold: first.threshold,
    sighting: first.disturbance.sighting,
    listed_at: first.disturbance.first_sample,
    members,
    left_out: first.left_out,
    common: common_frequency(recording, regions, members, first.from, first.to),
  }
}

fn grid_wide_study(recording: Recording, first: FirstLook, regions: [Region]) -> Study {
  proved require first.disturbance.sighting.scope == :grid_wide
  proved require first.from == max(first.disturbance.first_sample - 10 * recording.rate, 0)
  proved require first.from <= first.to <= max(first.from, recording.sample_count)
  claim result.disturbance == first.disturbance
  claim result.common.first == first.from and result.common.end() == first.to
  claim if result.is_renamed() {
    has_arrivals_past_kicks(result, recording, regions)
  } else {
    result.sighting == first.disturbance.sighting
      and has_ranked(result, timing_of(recording, first.disturbance, first.left_out))
  }

  claim every row in result.arrivals { is_between_readings(recording, row.arrival) }
  claim is_searched_far_enough(result, recording.rate)
  claim has_every_long_gap(result, recording) and has_no_false_gap(result, recording)
  claim passes_over(
    result,
    Steadied.round_jump(recording, first.disturbance.first_sample, first.to).kicks,
  )
  claim if result.fall is not none { has_each(result.regions, regions) }

  steady = Steadied.round_jump(recording, first.disturbance.first_sample, first.to)
  second =
    SecondLook(steady, first, regions) else return only_a_kick(recording, first, steady, regions)
  prove if second.renamed is some(timing) {
    every it in timing.arrivals { is_between_readings(recording, it) }
  }

  measured(recording, first, second, steady)
}

fn only_a_kick(
  recording: Recording,
  first: FirstLook,
  steady: Steadied,
  regions: [Region],
) -> Study {
  proved require first.disturbance.sighting.scope == :grid_wide
  claim has_ranked(result, timing_of(recording, first.disturbance, first.left_out))
  claim result.disturbance == first.disturbance and result.sighting == first.disturbance.sighting
  claim result.fall is none and result.gaps.is_empty()

  timing = timing_of(recording, first.disturbance, first.left_out)
  arrivals = rank(timing.arrivals)
  quiet_from = first.disturbance.quiet_from(recording.rate)
  shared = starts_of(steady.kicks.filter(kick => kick.is_shared()), quiet_from)
  Study {
    ..unmeasured(recording, first, regions),
    listed_at: before_first(arrivals, first.disturbance),
    // Meters' own spikes can line up as a grid-wide jump too.
    kicks: if shared.is_empty() { starts_of(steady.kicks, quiet_from) } else { shared },
    is_only_kick: true,
    arrivals,
    band_hertz: timing.band_hertz,
  }
}

// The stations and the figures are the second look's. The name and the arrivals are the first's,
// unless that went the wrong way.
fn measured(
  recording: Recording,
  first: FirstLook,
  take second: SecondLook,
  steady: Steadied,
) -> Study {
  proved require first.disturbance.sighting.scope == :grid_wide
  proved require second.follows(first)
  claim result.disturbance == first.disturbance and result.threshold == first.threshold
  claim result.left_out == old second.left_out
  claim result.common.first == first.from and result.common.end() == first.to
  claim has_each(result.regions, old second.regions.map(it => it.region))
  claim if old second.renamed is some(timing) {
    result.sighting == old second.jump.sighting and has_ranked(result, timing)
  } else {
    result.sighting == first.disturbance.sighting
      and has_ranked(result, timing_of(recording, first.disturbance, first.left_out))
  }

  claim is_searched_far_enough(result, recording.rate)
  claim has_every_long_gap(result, recording) and has_no_false_gap(result, recording)
  claim passes_over(result, steady.kicks)

  (disturbance, start, rate) = (first.disturbance, second.start, recording.rate)
  named = if second.renamed is none { disturbance } else { second.jump }
  timing = second.renamed else timing_of(recording, disturbance, first.left_out)
  arrivals = rank(timing.arrivals)
  before_arrivals = before_first(arrivals, named)

  kicks = steady.kicks.filter(kick => kick.is_shared())
  passed_over = kicks.flat_map(kick => kick.samples)
  second.common.pass_over(passed_over)
  for edit it in second.regions { it.trace.pass_over(passed_over) }
  prove every kick in steady.kicks {
    if kick.stations.size >= 2 {
      every sample in kick.samples { passed_over.has(sample) }
    }
  }

  through = max(disturbance.quiet_from(rate), second.jump.quiet_from(rate))
  fall = measure_fall(second.common, start.sample, through, second.jump.sighting.direction, rate)

  // The start was worked out from the members' arrivals, without kicks or short gaps. If the listed
  // arrivals begin at the same sample, both tell of one moment, and the start tells it better. If
  // they don't, as when a kick came first, the heading stays with them and a note gives the start.
  is_listed_at_start = fall is not none and before_arrivals == start.before_arrivals
  Study {
    disturbance,
    threshold: first.threshold,
    sighting: named.sighting,
    listed_at: if is_listed_at_start { start.sample } else { before_arrivals },
    fall,
    is_fall_timed: start.is_timed,
    spread: if fall is some(it) { spread_at_extreme(second, steady, it) } else { none },
    kicks: fall.map(it => starts_of(kicks, it.measured_through(second.common, rate))) else [],
    passed_over,
    gaps: fall.map(it => gaps_of(recording, second, it)) else [],
    unseen: if fall is none {
      []
    } else {
      unseen_of(recording, disturbance, second.members, arrivals, before_arrivals)
    },
    arrivals,
    band_hertz: timing.band_hertz,
    members: second.members,
    left_out: second.left_out,
    common: second.common,
    regions: second.regions,
  }
}

// The sample before the first arrival, or with none, the one before the jump was noticed.
fn before_first(arrivals: [Ranked], jump: Disturbance) -> Int {
  proved require is_ranking(arrivals)
  claim every row in arrivals { result < row.arrival.sample }

  (arrivals.first()?.arrival.sample else jump.first_sample) - 1
}

fn starts_of(kicks: [Kick], through: Int) -> List<Int> {
  kicks.map(kick => kick.samples[0]).filter(sample => sample <= through)
}

fn Study.fit_swings(edit self, recording: Recording, regions: [Region]) {
  claim identical(self, Study { ..old self, swings: @swings })

  open = regions.filter(it => not it.stations.is_empty())
  @swings = find_swings(recording, @members, @fall?.onset else @listed_at, @threshold, open)
}

spec fn has_ranked(found: Study, timing: Timing) -> Bool {
  is_permutation(found.arrivals.map(row => row.arrival), timing.arrivals)
    and every row in found.arrivals { timing.arrivals.has(row.arrival) }
}

spec fn Study.is_renamed(self) -> Bool { @sighting.direction != @disturbance.sighting.direction }

spec fn has_arrivals_past_kicks(found: Study, recording: Recording, regions: [Region]) -> Bool {
  steady = Steadied.round_jump(recording, found.disturbance.first_sample, found.common.end())
  any timed: List<Arrival> {
    is_permutation(found.arrivals.map(row => row.arrival), timed)
      and is_jump_past_kicks(
        found.sighting, timed, found.left_out, steady, found.threshold, regions,
      )
  }
}

// The search for the lowest point covers the disturbance, 10 s more, and a minute after the point,
// unless the common frequency ends first.
spec fn is_searched_far_enough(found: Study, rate: Int) -> Bool {
  fall = found.fall else return true
  wanted = max(found.disturbance.last_sample + 10 * rate, fall.extreme.sample + 60 * rate)
  fall.searched_through >= min(wanted, found.common.end() - 1)
}

// It's followed for 15 minutes at most, and only the end of the readings or a later grid-wide
// disturbance stops it sooner.
spec fn is_recovery_end(
  end: Int,
  recording: Recording,
  disturbance: Disturbance,
  later: [Disturbance],
) -> Bool {
  latest = disturbance.first_sample + 15 * 60 * recording.rate
  end <= latest
    and (end == latest or end == recording.sample_count or any next in later {
      next.sighting.scope == :grid_wide
        and if next.reversal is some(:cuts_in(last)) {
          end == last + 1
        } else {
          end == next.first_sample - 10 * recording.rate
        }
    })
}

// If a station that isn't left out has a gap of over 0.2 s which reaches into the stretch that was
// searched, or comes before the recovery was seen, then that gap or an earlier one of the station's
// is listed.
spec fn has_every_long_gap(found: Study, recording: Recording) -> Bool {
  fall = found.fall else return true
  short_gap = recording.rate / 5
  recovered = if fall.nine_tenths_back is some(it) {
    it.sample + 3 * recording.rate
  } else {
    found.common.end() - 1
  }

  every station, source in recording.stations {
    every first in fall.onset + 1 - short_gap..=max(fall.searched_through, recovered) {
      if found.left_out.all(it => it.station != station)
          and are_missed(source, first, first + short_gap) {
        any gap in found.gaps { gap.station == station and gap.first_sample <= first }
      }
    }
  }
}

// Each one that's listed is a gap of over 0.2 s, which began at just that sample.
spec fn has_no_false_gap(found: Study, recording: Recording) -> Bool {
  short_gap = recording.rate / 5
  every gap in found.gaps {
    0 <= gap.station < recording.stations.size
      and are_missed(
        recording.stations[gap.station],
        gap.first_sample,
        gap.first_sample + short_gap,
      )
      and not are_missed(recording.stations[gap.station], gap.first_sample - 1, gap.first_sample)
  }
}

// The common frequency has no value in a kick that two stations share, so the lowest point isn't in
// one. Each that begins before the search ends is listed.
spec fn passes_over(found: Study, kicks: [Kick]) -> Bool {
  fall = found.fall else return true
  every kick in kicks {
    if kick.stations.size >= 2 {
      (every sample in kick.samples {
        found.common.at(sample) is none and sample != fall.extreme.sample
      })
        and if kick.samples.first() is some(start) and start <= fall.searched_through {
          found.kicks.has(start)
        }
    }
  }
}
