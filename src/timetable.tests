// The stages last a second each, and have these gaps as well.
fn gaps_with(count: Size, extra: [(Size, Size, Int)]) -> List<Gap> {
  gaps = List.filled_by(count, from => Gap { from, to: (from + 1) % count, seconds: 1 })
  gaps + extra.map(((from, to, seconds)) => Gap { from, to, seconds })
}

fn timed(count: Size, extra: [(Size, Size, Int)]) -> Timetable {
  shortest(count, gaps_with(count, extra))
}

test "stages with nothing between them follow one another at once" {
  expect timed(1, []) == Timetable { length: 1, starts: [0] }
  expect timed(3, []) == Timetable { length: 3, starts: [0, 1, 2] }
}

test "a gap holds across a stage, which isn't delayed by it" {
  expect timed(3, [(0, 2, 9)]) == Timetable { length: 10, starts: [0, 1, 9] }
}

test "a gap round the end delays a stage, if that makes the cycle shorter" {
  expect timed(3, [(0, 2, 9), (2, 1, 6)]) == Timetable { length: 10, starts: [0, 5, 9] }
}

test "gaps that take two cycles to come back to their stage share their time, rounded up" {
  expect timed(4, [(1, 3, 10), (3, 2, 10), (2, 1, 11)])
    == Timetable { length: 16, starts: [0, 1, 5, 11] }
}

test "a very long gap is timed as quickly as a short one" {
  expect timed(3, [(1, 1, 1_000_000_000_000)])
    == Timetable { length: 1_000_000_000_000, starts: [0, 1, 2] }
}

test "the first stage runs on to fill a length, and the others follow it" {
  expect stretched(1, gaps_with(1, []), 9) == Timetable { length: 9, starts: [0], spare: 8 }
  expect stretched(3, gaps_with(3, [(0, 2, 9)]), 15)
    == Timetable { length: 15, starts: [0, 6, 14], spare: 5 }
}

test "a gap from the first stage to itself limits its spare seconds" {
  expect stretched(2, gaps_with(2, [(0, 0, 6)]), 9)
    == Timetable { length: 9, starts: [0, 4], spare: 3 }
}

test "the first stage may run on even in the shortest length, but nothing fits a shorter one" {
  gaps = gaps_with(3, [(0, 2, 9), (2, 1, 6)])
  expect stretched(3, gaps, 10) == Timetable { length: 10, starts: [0, 5, 9], spare: 0 }
  expect stretched(3, gaps, 9) is none
  expect stretched(3, gaps_with(3, [(2, 1, 6)]), 7)
    == Timetable { length: 7, starts: [0, 5, 6], spare: 4 }
}
