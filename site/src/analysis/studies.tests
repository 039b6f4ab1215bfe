// Finds a recording's disturbances and studies them as the page does, for the other tests.
import ../readings/recording { Recording }
import ../readings/roster { Region }
import ./disturbances { find_disturbances }
import ./sighting { Scope, Threshold }
import ./study { Study, study }

const usual_threshold = 20_000

// A swing, or a jump at one or two stations, may be listed by itself ahead of a trip.
pub type Which = first | last | last_grid_wide

pub fn study_of(
  recording: Recording,
  which: Which = :first,
  regions: [Region] = [],
  threshold: Threshold = usual_threshold,
) -> Study {
  found = find_disturbances(recording, threshold, regions)
  position = match which {
    :first => 0
    :last => found.size - 1
    :last_grid_wide =>
      found.find_last_where(it => it.sighting.scope == :grid_wide) else panic("it's listed")
  }

  study(recording, found, position, threshold, regions)
}

// All of them in order, or `only` those of one scope.
pub fn studies_of(
  recording: Recording,
  regions: [Region] = [],
  only: Scope? = none,
) -> List<Study> {
  found = find_disturbances(recording, usual_threshold, regions)
  found
    .filter(it => only is none or it.sighting.scope == only)
    .map(it => study(recording, found, it.id, usual_threshold, regions))
}
