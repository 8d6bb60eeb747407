// The stages last a second each, and have these gaps as well.
fn timed(count: Size, extra: [(Size, Size, Int)]) -> Timetable {
  gaps = List.filled_by(count, from => Gap { from, to: (from + 1) % count, seconds: 1 })
  shortest(count, gaps + extra.map(((from, to, seconds)) => Gap { from, to, seconds }))
}

test "stages with nothing between them follow one another at once" {
  expect timed(1, []) == Timetable { length: 1, starts: [0] }
  expect timed(3, []) == Timetable { length: 3, starts: [0, 1, 2] }
}

test "a gap holds across a stage, which isn't delayed by it" {
  expect timed(3, [(0, 2, 9)]) == Timetable { length: 10, starts: [0, 1, 9] }
}

test "a gap round the end delays a stage, if that makes the cycle shorter" {
  expect timed(3, [(0, 2, 9), (2, 1, 6)]) == Timetable { length: 10, starts: [0, 5, 9] }
}

test "gaps that take two cycles to come back to their stage share their time, rounded up" {
  expect timed(4, [(1, 3, 10), (3, 2, 10), (2, 1, 11)])
    == Timetable { length: 16, starts: [0, 1, 5, 11] }
}

test "a very long gap is timed as quickly as a short one" {
  expect timed(3, [(1, 1, 1_000_000_000_000)])
    == Timetable { length: 1_000_000_000_000, starts: [0, 1, 2] }
}
