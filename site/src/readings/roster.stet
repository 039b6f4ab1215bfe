// The regions as the analyst gives them. They go by the stations' names, so they outlast the
// readings that are open.
import unicode
import ./recording { Recording }

// In GW·s.
pub type Inertia = F64 where 0.1 <= it <= 10_000.0

type Name = Text where it.size >= 1

pub data Entry { station: Name, region: Name, inertia: Inertia }

// `stations` are those of its stations that are open, so there may be none.
pub data Region { name: Text, inertia: Inertia, stations: List<Int> }

pub fn total_inertia(regions: [Region]) -> F64 { regions.sum(region => F64(region.inertia)) }

// As in the readings, names that differ only in their capitals are the same.
pub fn key_of(name: Str) -> Text { unicode.lower(unicode.trim(name)) }

// Why an entry can't be taken, as a clause for the analyst.
pub data Refusal { problem: Text }

// `entries` are under their stations' keys, and each region's first entry is under its own.
pub type Roster { pub readonly entries: Map<Text, Entry>, pub readonly firsts: Map<Text, Entry> }
  // No station is given twice, and no region has two inertias.
  claim every station, entry in @entries { station == key_of(entry.station) }
  claim every _, entry in @entries {
    @firsts.get(key_of(entry.region)) is some(first) and first.inertia == entry.inertia
  }

pub fn Roster.new() -> Roster { Roster { entries: Map(), firsts: Map() } }

pub fn Roster.is_empty(self) -> Bool { @entries.is_empty() }

pub fn Roster.add(edit self, entry: Entry) fails Refusal {
  claim fails
    == (old @entries.has(key_of(entry.station))
      or (old @firsts.get(key_of(entry.region)) is some(first) and first.inertia != entry.inertia))
  claim if fails { identical(self, old self) } else { @entries.get(key_of(entry.station)) == entry }

  (station, region) = (key_of(entry.station), key_of(entry.region))
  if @entries.has(station) { fail Refusal { problem: "{entry.station} is given twice" } }
  if @firsts.get(region) is some(first) and first.inertia != entry.inertia {
    fail Refusal {
      problem: "{first.region} already has an inertia of {first.inertia}, so it can't have {entry.inertia}",
    }
  }

  if not @firsts.has(region) { @firsts[region] = entry }
  @entries[station] = entry
}

// Reads what was typed, or a file's cells. A comma in a number could mean thousands or decimals, so
// it's refused.
pub fn Entry.read(station: Str, region: Str, inertia: Str) -> Entry fails Refusal {
  station_name = Name.of(unicode.trim(station))
    else fail Refusal { problem: "the station's name is blank" }
  region_name = Name.of(unicode.trim(region))
    else fail Refusal { problem: "the region's name is blank" }
  number = unicode.trim(inertia).to_float().map(it => Inertia.of(it)) else none
  Entry {
    station: station_name,
    region: region_name,
    inertia: number else fail Refusal {
      problem: "{region_name}'s inertia has to be a plain number from 0.1 to 10000, and it's \"{inertia.first_bytes(40)}\"",
    },
  }
}

// The open stations that have no region.
pub fn Roster.unplaced(self, recording: Recording) -> List<Int> {
  recording.every_station()
    .filter(station => not @entries.has(key_of(recording.stations[station].name)))
}

// The regions to measure by. There are none unless every open station has one.
pub fn Roster.regions_of(self, recording: Recording) -> List<Region> {
  claim if any it in recording.stations { not @entries.has(key_of(it.name)) } {
    result.is_empty()
  } else {
    result.size == @firsts.size
  }

  if not @unplaced(recording).is_empty() { return [] }
  homes = recording.stations.map(it => @entries.get(key_of(it.name)).map(own => key_of(own.region)))
  @firsts.map((region, first) => Region {
    name: first.region,
    inertia: first.inertia,
    stations: recording.every_station().filter(station => homes[station] == region),
  })
}
