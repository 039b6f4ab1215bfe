// A disturbance is first looked at as the meters gave it. But a kick can sway which way it seems to
// go, when it begins and which stations seem sound. So a grid-wide one gets a second look, in a
// copy of its readings that has no kicks.
import ../readings/recording { Recording }
import ../readings/roster { Region }
import ./arrivals { Timing, is_between_readings, time_arrivals }
import ./disturbances { Disturbance, find_disturbances }
import ./durations { lead_seconds }
import ./gaps { with_short_gaps_bridged }
import ./kicks { Steadied }
import ./members { LeftOut, dropped_of, left_out_of, members_of }
import ./parting { Watched }
import ./ranking { Arrival }
import ./sighting { Sighting, Threshold }
import ./starts { Start }
import ./trace { Trace }
import ./weighting {
  RegionTrace, average_until_dropped, blend, has_each, is_blank_without_members, region_traces,
}

// The disturbance is followed from the sample `from` until just before `to`.
pub data FirstLook {
  disturbance: Disturbance,
  threshold: Threshold,
  from: Int,
  to: Int,
  left_out: List<LeftOut>,
}

// It's followed until just before `end`, if the readings go on so long.
pub fn FirstLook.new(
  recording: Recording,
  disturbance: Disturbance,
  end: Int,
  threshold: Threshold,
) -> FirstLook {
  lead = disturbance.first_sample - lead_seconds * recording.rate
  from = max(lead, 0)
  FirstLook {
    disturbance,
    threshold,
    from,
    to: max(min(end, recording.sample_count), from),
    left_out: left_out_of(recording, disturbance, lead, end),
  }
}

// A glitch only spoils an arrival if it comes first. The station nearest a trip often spikes as
// the trip reaches it, and that's the very one whose arrival matters most.
pub fn timing_of(recording: Recording, disturbance: Disturbance, left_out: [LeftOut]) -> Timing {
  claim every it in result.arrivals { is_between_readings(recording, it) }

  noticed = disturbance.first_sample
  spoiled = left_out.filter(it => match it.reason {
    :glitched(sample) => sample < noticed - recording.rate
    :parted(_) => false
    else => true
  })

  time_arrivals(recording, members_of(recording, spoiled), noticed, disturbance.sighting.direction)
}

pub data SecondLook {
  // What the disturbance is without its kicks.
  jump: Disturbance,
  // If that goes the other way, it's renamed, and has these arrivals.
  renamed: Timing?,
  left_out: List<LeftOut>,
  members: List<Int>,
  // The members that it only has for a time, since they go wrong later on.
  dropped: List<Watched>,
  common: Trace,
  regions: List<RegionTrace>,
  start: Start,
}

// It's none if no grid-wide jump is left. The copy counts its samples from its own first, so this
// is where they're moved to that count and back. All that it takes and gives is in the recording's.
pub fn SecondLook.new(steady: Steadied, first: FirstLook, regions: [Region]) -> SecondLook? {
  proved require steady.offset <= first.from <= first.to
  proved require first.to <= max(first.from, steady.offset + steady.recording.sample_count)
  claim if result is some(it) { it.follows(first) and has_each(it.regions, regions) }
  claim if result is some(it) and it.renamed is some(timing) {
    is_jump_past_kicks(
      it.jump.sighting, timing.arrivals, it.left_out, steady, first.threshold, regions,
    ) and every own in timing.arrivals { has_readings_at(steady, own) }
  }

  // A station's own spike isn't in the copy, but it still keeps the station out.
  spiked = first.left_out.filter(it => {
    it.reason is :glitched(sample)
      and steady.kicks.any(kick => kick.stations == [it.station] and kick.samples.has(sample))
  })

  in_copy = FirstLook { ..first, left_out: spiked }.moved(-steady.offset)
  (try look_again(steady.recording, in_copy, regions)).moved(steady.offset)
}

// The stations that the `first` look leaves out stay out.
fn look_again(steady: Recording, first: FirstLook, regions: [Region]) -> SecondLook? {
  proved require 0 <= first.from <= first.to <= max(first.from, steady.sample_count)
  claim if result is some(it) { it.follows(first) and has_each(it.regions, regions) }
  claim if result is some(it) and it.renamed is some(timing) {
    find_disturbances(steady, first.threshold, regions).has(it.jump)
      and timing.arrivals == timing_of(steady, it.jump, it.left_out).arrivals
      and every own in timing.arrivals { is_between_readings(steady, own) }
  }

  (disturbance, from, to) = (first.disturbance, first.from, first.to)
  found = find_disturbances(steady, first.threshold, regions)

  // In a reversal, the search has already seen past the kicks.
  jump = if disturbance.reversal is not none {
    disturbance
  } else {
    try found.first_where(it => it.sighting.scope == :grid_wide)
  }

  // Neither a kick nor a short gap may put a station in or out.
  mended = with_short_gaps_bridged(steady)
  others = left_out_of(mended, jump, from, to)
    .filter(it => not first.left_out.any(own => own.station == it.station))
  left_out = (first.left_out + others).sorted_by(it => it.station)
  members = members_of(mended, left_out)
  later = found.filter(it => it.first_sample > jump.first_sample)
  dropped = dropped_of(mended, jump, members, from, to, later)
  own = region_traces(mended, regions, members, dropped, from, to)
  common = if regions.is_empty() {
    average_until_dropped(mended, members, dropped, from, to)
  } else {
    blend(own, mended, from, to)
  }

  is_renamed = jump.sighting.direction != disturbance.sighting.direction
  renamed: Timing? = if is_renamed { timing_of(steady, jump, left_out) } else { none }
  start = Start(steady, regions, members, jump, first.threshold)
  SecondLook { jump, renamed, left_out, members, dropped, common, regions: own, start }
}

// This and the rest give the same again, with every sample so many `samples` later.
fn FirstLook.moved(self, samples: Int) -> FirstLook {
  FirstLook {
    disturbance: moved_disturbance(@disturbance, samples),
    threshold: @threshold,
    from: @from + samples,
    to: @to + samples,
    left_out: moved_left_out(@left_out, samples),
  }
}

fn SecondLook.moved(take self, samples: Int) -> SecondLook {
  SecondLook {
    jump: moved_disturbance(@jump, samples),
    renamed: @renamed.map(it => Timing {
      ..it,
      arrivals: moved_arrivals(it.arrivals, samples),
      first_against: it.first_against.map(sample => sample + samples),
    }),
    left_out: moved_left_out(@left_out, samples),
    members: @members,
    dropped: @dropped.map(it => Watched { ..it, until: it.until + samples }),
    common: @common.moved(samples),
    regions: @regions.map(it => RegionTrace { region: it.region, trace: it.trace.moved(samples) }),
    start: Start {
      ..@start,
      sample: @start.sample + samples,
      before_arrivals: @start.before_arrivals + samples,
    },
  }
}

fn moved_disturbance(it: Disturbance, samples: Int) -> Disturbance {
  Disturbance {
    id: it.id,
    first_sample: it.first_sample + samples,
    last_sample: it.last_sample + samples,
    sighting: it.sighting.moved(samples),
    reversal: match it.reversal {
      some(:cuts_in(after)) => :cuts_in(after + samples)
      else => it.reversal
    },
  }
}

fn moved_arrivals(arrivals: [Arrival], samples: Int) -> List<Arrival> {
  claim arrive_later(result, arrivals, samples)

  arrivals.map(it => Arrival { ..it, sample: it.sample + samples })
}

fn moved_left_out(left_out: [LeftOut], samples: Int) -> List<LeftOut> {
  claim is_left_out_later(result, left_out, samples)

  left_out.map(it => match it.reason {
    :glitched(sample) => LeftOut { station: it.station, reason: :glitched(sample + samples) }
    :parted(sample) => LeftOut { station: it.station, reason: :parted(sample + samples) }
    else => it
  })
}

// It covers the same samples, is renamed just if it goes the other way, and has its stations right.
pub spec fn SecondLook.follows(self, first: FirstLook) -> Bool {
  @common.first == first.from
    and @common.end() == first.to
    and (@renamed is none) == (@jump.sighting.direction == first.disturbance.sighting.direction)
    and (@renamed is none or @jump.sighting.scope == :grid_wide)
    and (every it in @regions { is_blank_without_members(it, @members) })
    and every station in @members {
      every it in @left_out { it.station != station }
    }
}

// The copy has a reading at the arrival, and just before it.
pub spec fn has_readings_at(steady: Steadied, arrival: Arrival) -> Bool {
  station = steady.recording.stations.get(arrival.station) else return false
  in_copy = arrival.sample - steady.offset
  1 <= in_copy < station.readings.size
    and station.readings[in_copy - 1] != 0
    and station.readings[in_copy] != 0
}

// These are the stations, the shares and the arrivals of a jump that's left without the kicks.
pub spec fn is_jump_past_kicks(
  sighting: Sighting,
  arrivals: [Arrival],
  left_out: [LeftOut],
  steady: Steadied,
  threshold: Threshold,
  regions: [Region],
) -> Bool {
  any jump in find_disturbances(steady.recording, threshold, regions) {
    any in_copy: List<LeftOut> {
      is_left_out_later(left_out, in_copy, steady.offset)
        and sighting.along == jump.sighting.along
        and sighting.shares == jump.sighting.shares
        and arrive_later(
          arrivals,
          timing_of(steady.recording, jump, in_copy).arrivals,
          steady.offset,
        )
    }
  }
}

// They're the `earlier` ones, but for being so many `samples` later.
spec fn arrive_later(arrivals: [Arrival], earlier: [Arrival], samples: Int) -> Bool {
  arrivals.size == earlier.size and every i, it in arrivals {
    it.station == earlier[i].station and it.sample == earlier[i].sample + samples
  }
}

spec fn is_left_out_later(left_out: [LeftOut], earlier: [LeftOut], samples: Int) -> Bool {
  left_out.size == earlier.size and every i, it in left_out {
    it.station == earlier[i].station and match earlier[i].reason {
      :glitched(was) => it.reason is :glitched(sample) and sample == was + samples
      :parted(was) => it.reason is :parted(sample) and sample == was + samples
      else => it.reason == earlier[i].reason
    }
  }
}
