// The ready-made views of a disturbance, and which disturbance the page opens on.
import ./analysis/disturbances { Disturbance }
import ./analysis/study { Study }
import ./analysis/trace { average }
import ./plot/span { Span }
import ./readings/recording { Recording }

pub table Framing | label: Str {
  first_seconds   | "First seconds"
  swings          | "Fall and swings"
  recovery        | "Recovery"
  everything      | "Everything"
}

pub fn Framing.span(self, recording: Recording, study: Study) -> Span {
  (before, after) = match self {
    :first_seconds => (1.0, 4.0)
    :swings => (4.0, 44.0)
    :recovery =>
      (0.08 * recovery_seconds(recording, study), 1.2 * recovery_seconds(recording, study))
    :everything => return Span.whole(recording.sample_count)
  }

  (listed_at, rate) = (F64(study.listed_at), F64(recording.rate))
  last = F64(recording.sample_count - 1)
  Span(
    max(listed_at - before * rate, 0.0),
    min(listed_at + after * rate, last),
    recording.sample_count,
  )
}

fn recovery_seconds(recording: Recording, study: Study) -> F64 {
  end = study.fall?.nine_tenths_back?.sample else study.common.end()
  max(recording.seconds_in(end - study.listed_at), 60.0)
}

// The grid-wide disturbance that moves the frequency farthest, or else the first of any kind.
pub fn most_notable(recording: Recording, disturbances: [Disturbance]) -> Int? {
  grid_wide = disturbances.filter(it => it.sighting.scope == :grid_wide)
  grid_wide.max_by(it => reach(recording, it))?.id else disturbances.first()?.id
}

fn reach(recording: Recording, disturbance: Disturbance) -> F64 {
  from = disturbance.first_sample - 3 * recording.rate
  to = min(from + 33 * recording.rate, disturbance.last_sample + 1)
  average(recording, disturbance.sighting.along, from, to).reach(from, to - 1)
}
