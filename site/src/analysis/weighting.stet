// Weighs the regions by their inertia, so that it doesn't matter how many meters each one has.
import ../readings/recording { Recording }
import ../readings/roster { Region }
import ./parting { Watched }
import ./trace { Trace, bridged_average }

// A region and its own frequency. It's missing wherever that has no value.
pub data RegionTrace { region: Region, trace: Trace }

// A region whose stations are all left out or not open has no value at all.
pub spec fn is_blank_without_members(it: RegionTrace, members: [Int]) -> Bool {
  it.trace.first == it.trace.end() or any station in it.region.stations { members.has(station) }
}

pub spec fn has_each(traces: [RegionTrace], regions: [Region]) -> Bool {
  traces.size == regions.size and every i, it in traces { it.region == regions[i] }
}

// The regions that have no value are left out.
fn average_by_inertia(regions: [Region], value_of: fn(Int) -> F64?) -> F64? {
  var total = 0.0, inertia = 0.0
  for position, region in regions {
    total += region.inertia * (value_of(position) else continue)
    inertia += region.inertia
  }

  if inertia > 0.0 { total / inertia } else { none }
}

// The common frequency of `members`. With no regions, it's their plain average.
pub fn common_frequency(
  recording: Recording,
  regions: [Region],
  members: [Int],
  from: Int,
  to: Int,
) -> Trace {
  claim result.covers(recording, from, to)

  if regions.is_empty() { return bridged_average(recording, members, from, to) }
  blend(region_traces(recording, regions, members, [], from, to), recording, from, to)
}

// The common value at one moment, from a value for each of `stations`. Each has a region, if any
// do.
pub fn common_value(regions: [Region], stations: [Int], values: [F64]) -> F64 {
  if regions.is_empty() { return values.sum() / F64(values.size) }
  average_by_inertia(regions, position => {
    own = regions[position].stations.filter_map(station => values[try stations.find(station)])
    if own.is_empty() { none } else { own.sum() / F64(own.size) }
  }) else panic("every station has a region")
}

pub fn blend(traces: [RegionTrace], recording: Recording, from: Int, to: Int) -> Trace {
  claim result.covers(recording, from, to)

  // Those that have no station at all are passed over once, and not at every sample.
  present =
    List.filled_by(traces.size, i => i).filter(i => traces[i].trace.end() > traces[i].trace.first)
  regions = present.map(i => traces[i].region)
  Trace.of(
    recording,
    from,
    to,
    sample => average_by_inertia(regions, i => traces[present[i]].trace.at(sample)),
  )
}

// Each region's plain average of its members. `dropped` has those that only count for a time, in
// the order in which they go.
pub fn region_traces(
  recording: Recording,
  regions: [Region],
  members: [Int],
  dropped: [Watched],
  from: Int,
  to: Int,
) -> List<RegionTrace> {
  claim result.size == regions.size and every i, it in result {
    it.region == regions[i] and is_blank_without_members(it, members)
  }

  regions.map(region => region_trace(recording, region, members, dropped, from, to))
}

fn region_trace(
  recording: Recording,
  region: Region,
  members: [Int],
  dropped: [Watched],
  from: Int,
  to: Int,
) -> RegionTrace {
  claim result.region == region and is_blank_without_members(result, members)

  sound = region.stations.filter(station => members.has(station))

  // A file may have any number of regions that aren't open, so those take no room.
  if sound.is_empty() {
    return RegionTrace { region, trace: Trace.of(recording, from, from, _ => none) }
  }

  RegionTrace { region, trace: average_until_dropped(recording, sound, dropped, from, to) }
}

// The stations' plain average, without each of those that are `dropped` from when it goes.
pub fn average_until_dropped(
  recording: Recording,
  stations: [Int],
  dropped: [Watched],
  from: Int,
  to: Int,
) -> Trace {
  claim result.covers(recording, from, to)

  var sound: List<Int> = stations
  var trace = bridged_average(recording, sound, from, to)
  for leaver in dropped {
    if not sound.has(leaver.station) { continue }
    sound.retain(station => station != leaver.station)
    trace.continue_with(bridged_average(recording, sound, leaver.until, to))
  }

  trace
}
