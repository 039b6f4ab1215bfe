// The stretches in which no station has a reading. A whole trip could come and go in one unseen.
import ../readings/recording { Recording }

// One of this long, or less, isn't told of.
pub const short_silence_seconds = 2

pub data Silence { first_sample: Size, samples: Size }

// They're in order of time.
pub fn long_silences(recording: Recording) -> List<Silence> {
  claim every it in result { is_long_and_whole(it, recording) }
  claim every i in 1..result.size { result[i - 1].first_sample < result[i].first_sample }

  // The harm to rule out: over 2 s with no readings, and nothing to say so.
  claim has_all_before(result, recording, recording.sample_count)

  var found = List<Silence>(), first = 0
  for sample in 0..=recording.sample_count {
    invariant 0 <= first <= sample and is_all_silent(recording, first, sample)
    invariant sample > recording.sample_count or not is_silent(recording, first - 1)
    invariant every it in found { is_long_and_whole(it, recording) and it.first_sample < first }

    if is_silent(recording, sample) { continue }
    if sample - first > short_silence_seconds * recording.rate {
      found.push(Silence { first_sample: first, samples: sample - first })
    }

    first = sample + 1
  }

  found
}

// A sample outside the recording isn't part of one.
fn is_silent(recording: Recording, sample: Int) -> Bool {
  0 <= sample < recording.sample_count
    and recording.stations.all(station => station.microhertz(sample) is none)
}

spec fn is_all_silent(recording: Recording, from: Int, to: Int) -> Bool {
  every sample in from..to { is_silent(recording, sample) }
}

spec fn is_long_and_whole(it: Silence, recording: Recording) -> Bool {
  end = it.first_sample + it.samples
  it.samples > 2 * recording.rate
    and is_all_silent(recording, it.first_sample, end)
    and not is_silent(recording, it.first_sample - 1)
    and not is_silent(recording, end)
}

// Each silent run of just over 2 s that begins before `end` is inside one of them.
spec fn has_all_before(found: [Silence], recording: Recording, end: Int) -> Bool {
  every from in 0..end {
    if is_all_silent(recording, from, from + 2 * recording.rate + 1) {
      any it in found { it.first_sample <= from < it.first_sample + it.samples }
    }
  }
}
