// When each stage starts, given how far apart they have to be. Nothing here knows about movements.

// At least `seconds` pass from a start of stage `from` to the next start of stage `to`.
pub data Gap { from: Size, to: Size, seconds: Int }

pub data Timetable { length: Int, starts: List<Int> }

// Delays each stage that's too early for a gap, which may leave another too early. Returns whether
// it delayed any.
fn delay(edit starts: List<Int>, gaps: [Gap], length: Int) -> Bool {
  var has_delayed = false
  for gap in gaps {
    due = starts[gap.from] + gap.seconds - if gap.to <= gap.from { length } else { 0 }
    if starts[gap.to] < due { (starts[gap.to], has_delayed) = (due, true) }
  }

  has_delayed
}

// Returns none if the gaps don't fit in a cycle of this length.
fn earliest_starts(count: Size, gaps: [Gap], length: Int) -> List<Int>? {
  // If they fit, each round brings one more stage to its last place, as in Bellman-Ford.
  var starts = List.filled(count, 0)
  for _ in 0..count {
    if not delay(edit starts, gaps, length) { return starts }
    if starts[0] > 0 { return none }
  }

  none
}

// The shortest cycle of `count` stages that keeps the gaps, with each stage as early as it can be.
//
// A stage that waits for a gap round the cycle's end may push the end out in turn, so one walk
// through the stages isn't enough. But gaps that fit one length fit any longer one.
pub fn shortest(count: Size, gaps: [Gap]) -> Timetable {
  require count > 0

  var too_short = 0, length = 1 + gaps.sum(gap => gap.seconds)
  var starts = earliest_starts(count, gaps, length) else panic("the gaps fit end to end")
  while length - too_short > 1 {
    middle = too_short + (length - too_short) / 2
    if earliest_starts(count, gaps, middle) is some(found) {
      (length, starts) = (middle, found)
    } else {
      too_short = middle
    }
  }

  Timetable { length, starts }
}
