// One meter under two names would be its own second witness.
import ./recording { Station, missed }

// They agree at every sample that both have. One sample, or a level stretch, may be chance.
pub fn is_copy(a: Station, b: Station) -> Bool {
  var shared = missed, has_varied = false
  for sample, reading in a.readings {
    if reading == missed or b.readings[sample] == missed { continue }
    if reading != b.readings[sample] { return false }
    has_varied = has_varied or (shared != missed and shared != reading)
    shared = reading
  }

  has_varied
}

// For each station, the earlier ones that it may be a copy of.
pub fn originals_of(stations: [Station]) -> List<List<Int>> {
  List.filled_by(stations.size, later => {
    List
      .filled_by(later, earlier => earlier)
      .filter(earlier => is_copy(stations[earlier], stations[later]))
  })
}
