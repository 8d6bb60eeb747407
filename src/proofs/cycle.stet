// How each green lies among the stages, and why that makes a cycle safe.
part of cycle

// The green is on through a run of its movement's stages, and starts in the change before them,
// once its pauses have passed.
spec fn is_placed(green: Green, times: Timetable, drawn: Junction, table: Table) -> Bool {
  (first, last) = (green.first_stage, green.last_stage)
  if times.starts.size != drawn.stages.size or max(first, last) >= drawn.stages.size {
    return false
  }

  second = if green.start > times.starts[first] { green.start - times.length } else { green.start }
  0 <= green.start < times.length
    and rules.is_in(drawn, green.movement, first)
    and (every stage in 0..drawn.stages.size {
      if light.is_between(stage, first, last) { rules.is_in(drawn, green.movement, stage) }
    })
    and if green.waited is none {
      first == 0
        and last == drawn.stages.size - 1
        and green.start == 0
        and green.end == times.length
    } else {
      rules.leaves(drawn, green.movement, last)
        and green.end == rules.stage_end(times, drawn, last)
        and not light.is_between(light.previous(first, drawn.stages.size), first, last)
        and may_start(second, green.movement, first, times, drawn, table)
    }
}

spec fn may_start(
  second: Int,
  movement: Int,
  stage: Int,
  times: Timetable,
  drawn: Junction,
  table: Table,
) -> Bool {
  0 <= stage < times.starts.size
    and rules.end_before(times, drawn, light.previous(stage, drawn.stages.size), stage)
      <= second
      <= times.starts[stage]
    and rules.is_clear(second, movement, stage, times, drawn, table)
}

// The same movements start. Each is no sooner than it could be alone, and no later than another's.
spec fn is_only_held(starts: [Start?], own: [Start?]) -> Bool {
  starts.size == own.size and every i in 0..own.size {
    (starts[i] is none) == (own[i] is none)
      and if starts[i] is some(held) and own[i] is some(alone) {
        alone.second <= held.second
          and any other in own { other is some(leader) and held.second == leader.second }
      }
  }
}

spec fn serves(green: Green, movement: Int, stage: Int) -> Bool {
  green.movement == movement and light.is_between(stage, green.first_stage, green.last_stage)
}

spec fn follows_previous(stage: Int, times: Timetable, drawn: Junction) -> Bool {
  0 <= stage < times.starts.size
    and times.starts[stage]
      >= rules.end_before(times, drawn, light.previous(stage, drawn.stages.size), stage)
}

spec fn keeps_all(gaps: [Gap], times: Timetable) -> Bool {
  timetable.are_within(gaps, times.starts.size)
    and every gap in gaps { times.starts[gap.to] >= gap.due(times.starts, times.length) }
}

// The stage starts late enough for every pause from this movement.
spec fn waits_for(
  stage: Int,
  ending: Int,
  times: Timetable,
  drawn: Junction,
  table: Table,
) -> Bool {
  0 <= stage < times.starts.size and every movement in 0..drawn.movements.size {
    every ended in 0..drawn.stages.size {
      if rules.joins(drawn, movement, stage)
          and rules.leaves(drawn, ending, ended)
          and rules.pause_between(table, ending, movement) is some(pause) {
        times.starts[stage] >= rules.end_before(times, drawn, ended, stage) + pause
      }
    }
  }
}

// They include each green that's always on, and each that starts for one of the first few stages.
spec fn has_greens(greens: [Green], stage_count: Int, signals: Signals) -> Bool {
  every movement, own in signals.lights {
    (own.is_green.has(false)
        or any green in greens { green.movement == movement and green.waited is none })
      and every stage in 0..stage_count {
        if rules.joins(signals.drawn, movement, stage) {
          any green in greens { green.movement == movement and green.first_stage == stage }
        }
      }
  }
}

proof fn some_green_serves(
  greens: [Green],
  movement: Int,
  stage: Int,
  signals: Signals,
  times: Timetable,
) {
  require rules.is_in(signals.drawn, movement, stage)
  require has_greens(greens, signals.drawn.stages.size, signals)
  require every green in greens { is_placed(green, times, signals.drawn, signals.table) }
  claim any green in greens { serves(green, movement, stage) }

  own = signals.lights[movement]
  if own.is_green.find(false) is some(red) {
    light.green_has_a_start(own, stage, red)
    prove every green in greens {
      if green.movement == movement and light.is_run(own.is_green, green.first_stage, stage) {
        serves(green, movement, stage)
      }
    }
  }
}

proof fn stages_that_follow_are_in_order(times: Timetable, drawn: Junction) {
  require times.starts.size == drawn.stages.size, times.starts.size > 0, times.starts[0] == 0
  require every stage in 0..times.starts.size { follows_previous(stage, times, drawn) }
  claim rules.is_in_order(times, drawn)

  prove every stage in 0..times.starts.size {
    times.starts[stage] >= 0 and every earlier in 0..stage {
      rules.stage_end(times, drawn, earlier) <= times.starts[stage]
    }
  } by {
    follows_all_earlier(stage, times, drawn)
  }

  prove follows_previous(0, times, drawn)
}

proof fn follows_all_earlier(stage: Int, times: Timetable, drawn: Junction) {
  require times.starts.size == drawn.stages.size,
    0 <= stage < times.starts.size,
    times.starts[0] == 0
  require every later in 0..times.starts.size { follows_previous(later, times, drawn) }
  claim times.starts[stage] >= 0
  claim every earlier in 0..stage {
    rules.stage_end(times, drawn, earlier) <= times.starts[stage]
  }

  if stage > 0 {
    follows_all_earlier(stage - 1, times, drawn)
    prove follows_previous(stage, times, drawn)
  }
}

proof fn placed_greens_keep_their_pause(
  ending: Green,
  starting: Green,
  times: Timetable,
  drawn: Junction,
  table: Table,
) {
  require rules.is_in_order(times, drawn)
  require is_placed(ending, times, drawn, table), is_placed(starting, times, drawn, table)
  claim rules.keeps_pause(ending, starting, times.length, table)
  claim 1 <= ending.end <= times.length
}

// Two greens that are on together share a stage, which is the first of one of them.
proof fn placed_greens_may_meet(
  one: Green,
  other: Green,
  second: Int,
  times: Timetable,
  drawn: Junction,
  table: Table,
) {
  require rules.is_in_order(times, drawn), has_allowed_stages(drawn, table)
  require is_placed(one, times, drawn, table), is_placed(other, times, drawn, table)
  require 0 <= second < times.length, rules.is_lit(one, second), rules.is_lit(other, second)
  claim rules.may_meet(one.movement, other.movement, drawn, table)

  stage = if serves(one, one.movement, other.first_stage) {
    other.first_stage
  } else {
    one.first_stage
  }

  prove serves(one, one.movement, stage) and serves(other, other.movement, stage)
  prove rules.is_in(drawn, one.movement, stage) and rules.is_in(drawn, other.movement, stage)
}

proof fn placed_green_is_lit(
  green: Green,
  stage: Int,
  times: Timetable,
  drawn: Junction,
  table: Table,
) {
  require rules.is_in_order(times, drawn), is_placed(green, times, drawn, table)
  require 0 <= stage < drawn.stages.size, serves(green, green.movement, stage)
  claim rules.is_lit_throughout(green, stage, times, drawn)
}

proof fn placed_greens_are_safe(timed: Cycle, drawn: Junction, table: Table) {
  require rules.is_in_order(timed.times, drawn), has_allowed_stages(drawn, table)
  require every green in timed.greens { is_placed(green, timed.times, drawn, table) }
  claim rules.is_safe(timed, drawn, table)

  prove every one in timed.greens {
    every other in timed.greens { rules.keeps_pause(one, other, timed.times.length, table) }
  } by {
    placed_greens_keep_their_pause(one, other, timed.times, drawn, table)
  }

  prove every one in timed.greens {
    every other in timed.greens {
      every second in 0..timed.times.length {
        if rules.is_lit(one, second) and rules.is_lit(other, second) {
          rules.may_meet(one.movement, other.movement, drawn, table)
        }
      }
    }
  } by {
    placed_greens_may_meet(one, other, second, timed.times, drawn, table)
  }
}
