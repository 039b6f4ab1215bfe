import ../analysis/disturbances { find_disturbances }
import ../analysis/power { power_lost }
import ../analysis/sighting { Scope }
import ../analysis/study { study }

fn expected_scope(mishap: Mishap) -> Scope? {
  match mishap {
    :shock(shocks, _) => if shocks.sum(it => it.megawatts) == 0.0 { :regional } else { :grid_wide }
    :false_jump(..) => :one_station
    :outage(..) => none
  }
}

test "all that's planted in a made-up day is found, under the right name, and nothing else is" {
  set_time_limit(120s)
  seed = each(1, 2, 3)
  planted = incidents(seed).filter(it => expected_scope(it.mishap) is not none)
  found = find_disturbances(made_up_day(seed), 20_000)
  expect found.map(it => some(it.sighting.scope)) == planted.map(it => expected_scope(it.mishap))
  for position, disturbance in found {
    expect 0 <= disturbance.first_sample - planted[position].sample <= 2 * rate
  }
}

test "every incident has run its course before the next, and before midnight" (seed: Int) {
  starts = incidents(seed).map(it => it.sample) + [sample_count]
  for next in 1..starts.size { expect starts[next - 1] + 25 * 60 * rate < starts[next] }
}

test "a made-up day has swings that are fast enough, too slow, too few and badly fitted" {
  set_time_limit(120s)
  seed = each(1, 2, 3)
  day = made_up_day(seed)
  found = find_disturbances(day, 20_000)
  planted = incidents(seed).filter(it => expected_scope(it.mishap) is not none)
  for position, incident in planted {
    if expected_scope(incident.mishap) != :grid_wide { continue }
    it = study(day, found, position, 20_000)
    expect it.fall is not none and it.kicks.is_empty() and it.gaps.is_empty()
    verdict = it.modes()[0].verdict
    if incident.story.contains("almost off") {
      expect verdict.decay()?.pace() == :too_slow
    } else if incident.story.contains("right up") {
      expect verdict.finding == :withheld(:too_few_swings)
    } else if incident.story.contains("later") {
      expect verdict.finding == :withheld(:poor_fit)
    } else {
      expect verdict.decay()?.pace() == :fast_enough
    }
  }
}

test "with its own regions, a shock's power is what was planted, allowing for its inertia" {
  set_time_limit(120s)
  seed = each(1, 2, 3)
  day = made_up_day(seed)
  regions = own_regions().regions_of(day)
  found = find_disturbances(day, 20_000, regions)
  planted = incidents(seed).filter(it => expected_scope(it.mishap) is not none)
  for position, incident in planted {
    :shock(shocks, conditions) = incident.mishap else continue
    if expected_scope(incident.mishap) != :grid_wide { continue }
    lost = power_lost(day, study(day, found, position, 20_000, regions), rate)
    some(:quoted(megawatts)) = lost else panic("power is quoted")

    // Loads and batteries have begun to help within the second, so it's a little low.
    expect 0.85 < F64(megawatts) * conditions.spinning / shocks[0].megawatts.abs() < 1.0
  }
}
