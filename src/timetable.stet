// When each stage starts, given how far apart they have to be. Nothing here knows about movements.
part proofs/timetable

// At least `seconds` pass from a start of stage `from` to the next start of stage `to`.
pub data Gap { from: Size, to: Size, seconds: Int }

// The first stage runs on for `spare` seconds, so every gap from it is that much longer.
pub data Timetable { length: Int, starts: List<Int>, spare: Size = 0 }

// The soonest that its later stage can start.
pub spec fn Gap.due(self, starts: [Int], length: Int) -> Int {
  require @from < starts.size

  starts[@from] + @seconds - if @from < @to { 0 } else { length }
}

pub spec fn are_within(gaps: [Gap], count: Int) -> Bool {
  count > 0 and every gap in gaps { gap.from < count and gap.to < count }
}

// The first stage starts at 0, none starts sooner, and every gap is kept.
pub spec fn fits(starts: [Int], count: Int, gaps: [Gap], length: Int) -> Bool {
  starts.size == count
    and are_within(gaps, count)
    and starts[0] == 0
    and (every start in starts { start >= 0 })
    and every gap in gaps { starts[gap.to] >= gap.due(starts, length) }
}

pub spec fn Timetable.keeps(self, gap: Gap) -> Bool {
  max(gap.from, gap.to) < @starts.size
    and @starts[gap.to] >= gap.due(@starts, @length) + if gap.from == 0 { @spare } else { 0 }
}

// It fits, and leaves room for the first stage's spare seconds too.
pub spec fn Timetable.is_valid(self, count: Int, gaps: [Gap]) -> Bool {
  fits(@starts, count, gaps, @length)
    and (every stage in 1..count { @starts[stage] >= @spare })
    and every gap in gaps { @keeps(gap) }
}

pub spec fn is_no_later(starts: [Int], others: [Int]) -> Bool {
  starts.size == others.size and every i in 0..starts.size { starts[i] <= others[i] }
}

// Delays each stage that's too early for a gap, which may leave another too early. Returns whether
// it delayed any.
fn delay(edit starts: List<Int>, gaps: [Gap], length: Int) -> Bool {
  proved require are_within(gaps, starts.size)

  claim is_no_later(old starts, starts)
  claim every gap in gaps { starts[gap.to] >= gap.due(old starts, length) }
  claim result == (starts != old starts)
  claim every others: List<Int> {
    if fits(others, starts.size, gaps, length) and is_no_later(old starts, others) {
      is_no_later(starts, others)
    }
  }

  var has_delayed = false
  for gap in gaps {
    due = starts[gap.from] + gap.seconds - if gap.to <= gap.from { length } else { 0 }
    if starts[gap.to] < due { (starts[gap.to], has_delayed) = (due, true) }
  }

  has_delayed
}

// Returns none if the gaps don't fit in a cycle of this length.
fn earliest_starts(count: Size, gaps: [Gap], length: Int) -> List<Int>? {
  proved require are_within(gaps, count)

  claim if result is some(found) { fits(found, count, gaps, length) }
  claim every others: List<Int> {
    if fits(others, count, gaps, length) { result is some(found) and is_no_later(found, others) }
  }

  // If they fit, each round brings one more stage to its last place, as in Bellman-Ford.
  var starts = List.filled(count, 0)
  for round in 0..count {
    invariant starts.size == count and starts[0] == 0 and every start in starts { start >= 0 }
    invariant every others: List<Int> {
      if fits(others, count, gaps, length) { is_no_later(starts, others) }
    }

    invariant every best: List<Int> {
      if is_best(best, count, gaps, length) { agreements(starts, best) > round }
    }

    spec before = starts
    if not delay(edit starts, gaps, length) { return starts }
    if starts[0] > 0 { return none }
    prove every best: List<Int> {
      if is_best(best, count, gaps, length) { agreements(starts, best) > round + 1 }
    } by {
      round_settles_a_stage(before, starts, best, gaps, length)
    }
  }

  prove every others: List<Int> {
    if fits(others, count, gaps, length) {
      any best: List<Int> { is_best(best, count, gaps, length) }
    }
  } by {
    some_fit_is_best(others, gaps, length)
  }

  none
}

// The shortest cycle of `count` stages that keeps the gaps, with each stage as early as it can be.
//
// A stage that waits for a gap round the cycle's end may push the end out in turn, so one walk
// through the stages isn't enough. But gaps that fit one length fit any longer one.
pub fn shortest(count: Size, gaps: [Gap]) -> Timetable {
  proved require are_within(gaps, count)

  claim result.is_valid(count, gaps) and result.spare == 0
  claim every other: Timetable {
    if other.length > 0 and fits(other.starts, count, gaps, other.length) {
      result.length < other.length
        or (result.length == other.length and is_no_later(result.starts, other.starts))
    }
  }

  var too_short = 0, length = 1 + gaps.sum(gap => gap.seconds)
  var starts = earliest_starts(count, gaps, length) else panic("the gaps fit end to end")
  while length - too_short > 1 {
    invariant every others: List<Int> {
      if fits(others, count, gaps, length) { is_no_later(starts, others) }
    }

    invariant every other: Timetable {
      if 0 < other.length <= too_short { not fits(other.starts, count, gaps, other.length) }
    }

    middle = too_short + (length - too_short) / 2
    if earliest_starts(count, gaps, middle) is some(found) {
      (length, starts) = (middle, found)
    } else {
      too_short = middle
    }
  }

  Timetable { length, starts }
}

// The cycle of this length whose first stage runs on the longest, with each other stage then as
// early as it can be. Returns none if the gaps don't fit in it.
//
// Every stage follows the first, so a spare second delays them all alike. That takes a second from
// each gap back to the first stage, and from no other.
pub fn stretched(count: Size, gaps: [Gap], length: Int) -> Timetable? {
  proved require are_within(gaps, count)

  claim if result is some(found) { found.length == length and found.is_valid(count, gaps) }
  claim every other: Timetable {
    if other.length <= length and other.is_valid(count, gaps) { result is not none }
  }

  claim every other: Timetable {
    if result is some(found) and other.length == length and other.is_valid(count, gaps) {
      found.spare > other.spare
        or (found.spare == other.spare and is_no_later(found.starts, other.starts))
    }
  }

  earliest = try earliest_starts(count, gaps, length)
  prove every other: Timetable {
    if other.length == length and other.is_valid(count, gaps) {
      every stage in 1..count { earliest[stage] + other.spare <= other.starts[stage] }
    }
  } by {
    spare_delays_every_stage(other, earliest, gaps)
  }

  spare = gaps
      .filter(gap => gap.to == 0)
      .map(gap => length - earliest[gap.from] - gap.seconds)
      .min()
    else panic("the first stage follows the last")
  starts = List.filled_by(count, stage => if stage == 0 { 0 } else { earliest[stage] + spare })
  Timetable { length, starts, spare }
}
