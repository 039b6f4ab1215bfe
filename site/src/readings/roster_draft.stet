// The regions while they're being typed, which may be unfinished or wrong.
import ./recording { Recording }
import ./roster { Entry, Refusal, Roster, key_of }

// `is_new` is for an open station that has no region yet, and may be left without one.
pub data Placing { key station: Text, region: Text, is_open: Bool, is_new: Bool }

// `inertias` are under their regions' keys.
pub data RosterDraft { placings: List<Placing>, inertias: Map<Text, Text> }

pub fn RosterDraft.new(given: Roster, recording: Recording) -> RosterDraft {
  open = recording.stations.map(it => key_of(it.name))
  placed = given.entries.map((station, it) => {
    Placing { station: it.station, region: it.region, is_open: open.has(station), is_new: false }
  })

  unplaced = recording.names(given.unplaced(recording))
    .map(station => Placing { station, region: "", is_open: true, is_new: true })
  RosterDraft {
    placings: placed + unplaced,
    inertias: Map.of(given.firsts.values(), it => (key_of(it.region), "{it.inertia}")),
  }
}

pub fn RosterDraft.place(edit self, station: Str, region: Str) {
  for edit it in @placings {
    if it.station == station { it.region = region }
  }
}

// The regions that have been named, each as it's first spelled.
pub fn RosterDraft.region_names(self) -> List<Text> {
  var names = Map<Text, Text>()
  for it in @placings {
    region = key_of(it.region)
    if not region.is_empty() and not names.has(region) { names[region] = it.region.trim() }
  }

  names.values()
}

pub fn RosterDraft.inertia_of(self, region: Str) -> Text { @inertias.get(key_of(region)) else "" }

pub fn RosterDraft.finish(self) -> Roster fails Refusal {
  var finished = Roster()
  for it in @placings {
    if it.is_new and it.region.is_empty() { continue }
    finished.add(Entry.read(it.station, it.region, @inertia_of(it.region))) catch refusal {
      fail Refusal { problem: "For {it.station}, {refusal.problem}." }
    }
  }

  finished
}
