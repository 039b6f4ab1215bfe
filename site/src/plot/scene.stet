// The lines of the two charts: the stations with their common frequency, and below that each
// station's distance from the common frequency.
import ../analysis/weighting { common_frequency }
import ../readings/recording { Recording }
import ../readings/roster { Region }
import ./axes { Scale, path_of }
import ./series { Outline, Series, station_series, thin }
import ./span { Span }

// Over a longer span the stations all run together, and the swings are too short to see.
const longest_separated_seconds = 20 * 60

pub data StationLine { key station: Int, path: Text }
pub data Panel { scale: Scale, lines: List<StationLine> }

pub data Scene { frequency: Panel, common_path: Text? = none, swings: Panel? = none }

// `shown` are the stations to draw, and `members` those whose average is the common frequency.
pub fn scene_of(
  recording: Recording,
  outlines: [Outline],
  shown: [Int],
  members: [Int],
  regions: [Region],
  span: Span,
) -> Scene {
  stations = shown.map(it => station_series(recording.stations[it], outlines[it], span))
  if members.is_empty() or span.width > F64(longest_separated_seconds * recording.rate) {
    return Scene {
      frequency: panel_of(shown, stations, span, Scale.around(stations, recording.nominal_hertz)),
    }
  }

  common = common_frequency(recording, regions, members, span.first(), span.last() + 1)
  common_series = thin(span, sample => common.at(sample))
  scale = Scale.around(stations + [common_series], recording.nominal_hertz)
  swings = shown.map(station => {
    thin(span, sample => (try recording.stations[station].hertz(sample)) - (try common.at(sample)))
  })

  Scene {
    frequency: panel_of(shown, stations, span, scale),
    common_path: path_of(common_series, span, scale),
    swings: panel_of(shown, swings, span, Scale.around(swings, 0.0)),
  }
}

fn panel_of(stations: [Int], all: [Series], span: Span, scale: Scale) -> Panel {
  lines = List.filled_by(stations.size, i => StationLine {
    station: stations[i],
    path: path_of(all[i], span, scale),
  })

  Panel { scale, lines }
}
