// Each region's own slope and lowest point.
import ../readings/roster { Region }
import ./fall { Fall, extreme_within, first_slope, is_beyond }
import ./study { Study }
import ./trace { Line, Point, Trace }

// A figure is none if the region lacks the readings for it.
pub data RegionFigures { region: Region, slope: Line?, extreme: Point?, is_farthest: Bool }

// There are none without regions, or for a disturbance that has no figures.
pub fn region_figures(found: Study, slope_samples: Int) -> List<RegionFigures> {
  fall = found.fall else return []
  extremes = found.regions.map(it => own_extreme(it.trace, fall))
  farthest = extremes.filter_map(it => it).max_by(it => fall.direction.sign() * it.hertz)
  List.filled_by(extremes.size, i => RegionFigures {
    region: found.regions[i].region,
    slope: first_slope(found.regions[i].trace, fall.onset, slope_samples),
    extreme: extremes[i],
    is_farthest: extremes[i] is not none
      and extremes[i]?.hertz.to_fixed(3) == farthest?.hertz.to_fixed(3),
  })
}

// If a region was missing while the grid was lowest, and wasn't seen to go as low, then its lowest
// reading would only make it look safe.
fn own_extreme(own: Trace, fall: Fall) -> Point? {
  point = try extreme_within(own, fall)
  is_unseen = own.at(fall.extreme.sample) is none
    and is_beyond(fall.extreme.hertz, point.hertz, fall.direction)
  if is_unseen { none } else { point }
}
