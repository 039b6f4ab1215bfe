import ../readings/signals { only_at, pulse, record, trip }

test "a spike during a trip is a glitch at its own station only" {
  recording = record(
    3,
    60,
    (station, time) => trip(time - 10.0) + only_at(station, 1, pulse(time, 15.0, 15.1, -400.0)),
  )
  expect recording.every_station().map(it => first_glitch(recording, it, 0, 600))
    == [none, 150, none]
}

test "a sharp step that reaches each station in turn isn't a glitch" {
  recording = record(3, 60, (station, time) => pulse(time, 10.0 + F64(station), 60.0, -200.0))
  expect recording.every_station().all(it => first_glitch(recording, it, 0, 600) is none)
}

test "a glitch is a step of 20 mHz, and over four times any other station's within 2 s" {
  (own, other, other_at, expected) = each(
    (19.9, 0.0, 10.0, none),
    (20.0, 0.0, 10.0, some(100)),
    (400.0, 100.0, 12.0, none),
    (400.0, 100.0, 8.0, none),
    (400.0, 99.9, 10.0, some(100)),
    (400.0, 100.0, 12.1, some(100)),
  )

  recording = record(2, 20, (station, time) => {
    if station == 0 { pulse(time, 10.0, 20.0, own) } else { pulse(time, other_at, 20.0, other) }
  })

  expect first_glitch(recording, 0, 0, 200) == expected
}
