// How much power was lost. By the swing equation, the grid first slows at a rate that's set by that
// and by its inertia.
import ../readings/recording { Rate, Recording }
import ../readings/roster { total_inertia }
import ./doubts { has_dip_in_slope, has_dip_past_slope, has_surge_before_slope }
import ./fall { first_slope }
import ./study { Study }

// Why a slope can't be turned into power. A surge and a dip are named as they are in a fall.
pub type SlopeFlaw = missing(regions: List<Text>) | unknown_slope | surge | dip | against_fall

pub type Power = quoted(megawatts: Int) | withheld(flaws: List<SlopeFlaw>)

// It's none without regions, or for a disturbance that has no figures.
pub fn power_lost(recording: Recording, found: Study, slope_samples: Int) -> Power? {
  claim (result is none) == (found.fall is none or found.regions.is_empty())
  claim if result is some(:withheld(flaws)) { not flaws.is_empty() }
  claim if result is some(power) {
    (power is :quoted(_)) == is_sound(found, slope_samples, recording.rate)
  }

  // A surge or a dip is given as a reason just when it was found.
  claim if result is some(:withheld(flaws)) {
    flaws.has(:surge) == has_surge_before_slope(found, slope_samples, recording.rate)
      and flaws.has(:dip)
        == (has_dip_in_slope(found, slope_samples)
          or has_dip_past_slope(found, slope_samples, recording.rate))
  }

  // The harms to rule out: a figure from a slope that has a point without some region, or a dip.
  claim if result is some(:quoted(_)) and found.fall is some(fall) {
    not has_dip_in_slope(found, slope_samples)
      and every sample in fall.onset..=fall.onset + slope_samples {
        found.common.at(sample) is none
          or every it in found.regions { it.trace.at(sample) is not none }
      }
  }

  fall = try found.fall
  if found.regions.is_empty() { return none }

  var flaws = List<SlopeFlaw>()
  missing = found.regions.filter(
    it => found.first_missing(it, fall.onset, fall.onset + slope_samples) is not none
  )
  if not missing.is_empty() { flaws.push(:missing(missing.map(it => it.region.name))) }
  if has_surge_before_slope(found, slope_samples, recording.rate) { flaws.push(:surge) }
  if has_dip_in_slope(found, slope_samples)
      or has_dip_past_slope(found, slope_samples, recording.rate) {
    flaws.push(:dip)
  }

  line = first_slope(found.common, fall.onset, slope_samples)
    else return :withheld(flaws + [SlopeFlaw.unknown_slope])
  pace = fall.direction.sign() * line.hertz_per_second(recording.rate)
  if pace < 0.0 { flaws.push(:against_fall) }
  if not flaws.is_empty() { return :withheld(flaws) }

  gigawatts =
    2.0 * total_inertia(found.regions.map(it => it.region)) * pace / recording.nominal_hertz
  :quoted(10 * ((100.0 * gigawatts).round().to_int() else panic("a slope is finite")))
}

// The slope is known, doesn't go against the fall, shows no dip and lacks no region.
pub spec fn is_sound(found: Study, slope_samples: Int, rate: Rate) -> Bool {
  fall = found.fall else return false
  line = first_slope(found.common, fall.onset, slope_samples) else return false
  not (fall.direction.sign() * line.hertz_per_second(rate) < 0.0)
    and not has_dip_in_slope(found, slope_samples)
    and not has_surge_before_slope(found, slope_samples, rate)
    and not has_dip_past_slope(found, slope_samples, rate)
    and every it in found.regions {
      every sample in fall.onset..=fall.onset + slope_samples { not found.lacks(it, sample) }
    }
}
