import random
import ../readings/signals { ringing }

// Forty seconds at three stations, with the given amount of noise.
fn signals_of(noise: F64, value: fn(Int, F64) -> F64) -> Signals {
  var rng = random.new(7)
  var rows = List.filled(3, List<F64>())
  for station, edit row in rows {
    for i in 0..400 {
      row.push(value(station, F64(i) / 10.0) + noise * rng.normal())
    }
  }

  Signals { rows, count: 400, step_seconds: 0.1 }
}

test "one wave's period and damping are recovered through noise, an offset and a drift" {
  period = each(0.6, 1.7, 4.0, 8.0)
  damping = each(-0.005, 0.02, 0.12)
  fit = fit_ringdown(signals_of(0.3, (station, time) => {
    [30.0, 10.0, -40.0][station] * ringing(time, period, damping)
      + F64(station) * (3.0 + 0.1 * time)
  }))

  expect fit.waves.size == 1
  wave = fit.waves[0].wave
  expect (1.0 / wave.hertz).is_near(period, period / 200.0)
  expect wave.damping_ratio().is_near(damping, 0.002)
  expect fit.waves[0].phasors[2].sine.is_near(-40.0, 1.0)
}

test "two waves are told apart, each with its own stations" {
  fit = fit_ringdown(signals_of(0.3, (station, time) => {
    [30.0, 0.0, -30.0][station] * ringing(time, 3.2, 0.03)
      + [10.0, -20.0, 10.0][station] * ringing(time, 1.9, 0.08)
  }))

  expect fit.waves.map(it => (1.0 / it.wave.hertz).to_fixed(2)) == ["3.20", "1.90"]
  expect fit.waves.map(it => it.wave.damping_ratio().to_fixed(2)) == ["0.03", "0.08"]
  expect fit.waves.map(it => it.phasors[1].height().round()) == [0.0, 20.0]
}

test "neither noise nor silence has a wave in it" {
  expect fit_ringdown(signals_of(each(0.0, 1.0), (_, _) => 0.0)).waves.is_empty()
}
