import ../readings/signals { only_at, pulse, record, trip }

test "a spike during a trip is a glitch at its own station only" {
  recording = record(
    3,
    60,
    (station, time) => trip(time - 10.0) + only_at(station, 1, pulse(time, 15.0, 15.1, -400.0)),
  )
  expect recording.every_station().map(it => first_glitch(recording, it, 0, 600))
    == [none, 150, none]
}

test "a sharp step that reaches each station in turn isn't a glitch" {
  recording = record(3, 60, (station, time) => pulse(time, 10.0 + F64(station), 60.0, -200.0))
  expect recording.every_station().all(it => first_glitch(recording, it, 0, 600) is none)
}
