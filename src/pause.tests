const car = Timing { overrun: 3, length: 6, clearing_speed: 10, arriving_speed: 10 }
const walker = Timing { overrun: 0, length: 0, clearing_speed: 1.2, arriving_speed: 1.5 }

fn seconds(ending: Timing, starting: Timing, clearing: Distance, arriving: Distance) -> Int? {
  between(ending, starting, [Meeting { clearing, arriving }])?.seconds
}

test "a whole number of seconds is kept, and a millimetre more adds a second" {
  // 3 + (14 + 6) / 10 - 10 / 10
  expect seconds(car, car, 14, 10) == 4
  expect seconds(car, car, 14.001, 10) == 5
  expect seconds(car, car, 14, 9.999) == 5
}

test "a quotient that floats would get wrong is exact" {
  // In floats, 8.4 / 1.2 is just over 7.
  expect seconds(walker, car, 8.4, 0) == 7
}

test "a first user who is far away needs no pause" { expect seconds(car, walker, 1, 100) == 0 }

test "the worst point needn't be the furthest to clear, or the nearest to reach" {
  meetings = [
    Meeting { clearing: 40, arriving: 39 },
    Meeting { clearing: 30, arriving: 5 },
    Meeting { clearing: 2, arriving: 1 },
  ]

  expect between(car, car, meetings) == Pause { seconds: 7, worst: meetings[1] }
}

test "paths that don't meet have no pause" { expect between(car, car, []) is none }

test "the largest numbers don't overflow" {
  extreme = Timing { overrun: 100, length: 1000, clearing_speed: 0.01, arriving_speed: 100 }
  expect seconds(extreme, extreme, 10_000_000_000, 0) == 1_000_000_100_100
}

test "the working rounds up to the pause" (ending: Timing, starting: Timing, meeting: Meeting) {
  needed = working(ending, starting, meeting).needed
  expect between(ending, starting, [meeting])?.seconds == max(needed.units.ceil_div(100), 0)
}
