// Draws falls whose answers are known, spoils them as real recordings are spoiled, and checks that
// the figures are still the grid's.
import ../readings/recording { Recording }
import ../readings/signals { only_at, pulse, record }
import ./disturbances { find_disturbances }
import ./sighting { Direction }
import ./study { Study, study }

fn first_study(recording: Recording) -> Study {
  study(recording, find_disturbances(recording, 20_000), 0)
}

// In millihertz. From 20 s it moves 200 mHz in 4 s, goes on at 2 mHz a second until `turn`, and
// comes back at that pace.
fn slow_fall(time: F64, turn: F64, direction: Direction) -> F64 {
  depth = if time <= 24.0 {
    50.0 * max(time - 20.0, 0.0)
  } else {
    max(200.0 + 2.0 * (turn - 24.0) - 2.0 * (time - turn).abs(), 0.0)
  }

  direction.sign() * depth
}

test "however late a fall turns, its lowest point is the turn, or else the last reading" (
  sinking: u8,
  lasting: u8,
  direction: Direction,
) {
  set_time_limit(120s)
  (turn, seconds) = (25 + Int(sinking), 25 + 2 * Int(lasting))
  recording = record(2, seconds, (_, time) => slow_fall(time, F64(turn), direction), rate: 5)
  fall = first_study(recording).fall else panic("there's a fall")
  expect fall.extreme.sample == min(turn * 5, recording.sample_count - 1)
  expect fall.is_cut_short == (seconds <= turn)
}

test "wherever one meter jumps in a slow fall, the lowest point is the turn" (
  at: u8,
  samples: u8,
  size: u8,
  direction: Direction,
) {
  set_time_limit(120s)
  (from, height) = (30.0 + F64(at), direction.sign() * (30.0 + 4.0 * F64(size)))
  recording = record(3, 300, (station, time) => {
    jump = pulse(time, from, from + 0.2 * (1.0 + F64(samples)), height)
    slow_fall(time, 220.0, direction) + only_at(station, 1, jump)
  }, rate: 5)

  fall = first_study(recording).fall else panic("there's a fall")
  expect fall.extreme.sample == 1100 and fall.change_hertz().abs().is_near(0.592, 1e-6)
}
