// Why a round for each stage is enough to find a timetable that fits, if there is one, and what
// spare seconds do to it.
part of timetable

// No starts that fit have a smaller sum.
spec fn is_best(starts: [Int], count: Int, gaps: [Gap], length: Int) -> Bool {
  fits(starts, count, gaps, length) and every others: List<Int> {
    if fits(others, count, gaps, length) { starts.sum() <= others.sum() }
  }
}

spec fn agreements(starts: [Int], others: [Int]) -> Int {
  claim result <= starts.size
  claim if starts.size > 0 and starts.get(0) == others.get(0) { result > 0 }

  range_list(0, starts.size).count(i => starts.get(i) == others.get(i))
}

proof fn some_fit_is_best(starts: List<Int>, gaps: [Gap], length: Int) {
  require fits(starts, starts.size, gaps, length)
  decreases starts.sum()
  claim any best: List<Int> { is_best(best, starts.size, gaps, length) }

  prove every others: List<Int> {
    if fits(others, starts.size, gaps, length) and others.sum() < starts.sum() {
      any best: List<Int> { is_best(best, starts.size, gaps, length) }
    }
  } by {
    some_fit_is_best(others, gaps, length)
  }
}

// If it didn't, the stages that haven't reached their best starts could all start a second sooner.
proof fn round_settles_a_stage(
  before: [Int],
  after: [Int],
  best: List<Int>,
  gaps: [Gap],
  length: Int,
) {
  require is_best(best, best.size, gaps, length)
  require is_no_later(before, after), is_no_later(after, best), before != after
  require every start in before { start >= 0 }
  require every gap in gaps { after[gap.to] >= gap.due(before, length) }
  claim agreements(after, best) > agreements(before, best)

  sooner =
    range_list(0, best.size).map(i => if before[i] == best[i] { best[i] } else { best[i] - 1 })
  prove not fits(sooner, best.size, gaps, length)
  prove any i in 0..best.size { before[i] != best[i] and after[i] == best[i] }
}

// With its spare seconds taken out it would still fit, and so be no sooner than the earliest.
proof fn spare_delays_every_stage(times: Timetable, earliest: [Int], gaps: [Gap]) {
  require times.is_valid(earliest.size, gaps)
  require every others: List<Int> {
    if fits(others, earliest.size, gaps, times.length) { is_no_later(earliest, others) }
  }

  claim every stage in 1..earliest.size { earliest[stage] + times.spare <= times.starts[stage] }

  sooner =
    range_list(0, earliest.size).map(i => if i == 0 { 0 } else { times.starts[i] - times.spare })
  prove fits(sooner, earliest.size, gaps, times.length)
  prove is_no_later(earliest, sooner)
}
