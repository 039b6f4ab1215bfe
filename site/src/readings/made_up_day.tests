import ../analysis/disturbances { find_disturbances }
import ../analysis/sighting { Scope }

fn expected_scope(mishap: Mishap) -> Scope? {
  match mishap {
    :shock(shocks, _) => if shocks.sum(it => it.megawatts) == 0.0 { :regional } else { :grid_wide }
    :false_jump(..) => :one_station
    :outage(..) => none
  }
}

test "all that's planted in a made-up day is found, under the right name, and nothing else is" {
  set_time_limit(120s)
  seed = each(1, 2, 3)
  planted = incidents(seed).filter(it => expected_scope(it.mishap) is not none)
  found = find_disturbances(made_up_day(seed), 20_000)
  expect found.map(it => some(it.sighting.scope)) == planted.map(it => expected_scope(it.mishap))
  for position, disturbance in found {
    expect 0 <= disturbance.first_sample - planted[position].sample <= 2 * rate
  }
}

test "every incident has run its course before the next, and before midnight" (seed: Int) {
  starts = incidents(seed).map(it => it.sample) + [sample_count]
  for next in 1..starts.size { expect starts[next - 1] + 25 * 60 * rate < starts[next] }
}
