// How each green lies among the stages, and why that makes a cycle safe.
part of cycle

// The green is on through a run of its movement's stages, and starts in the change before them,
// once its pauses have passed.
spec fn is_placed(green: Green, times: Timetable, drawn: Junction, table: Table) -> Bool {
  (first, last) = (green.first_stage, green.last_stage)
  if times.starts.size != drawn.stages.size or max(first, last) >= drawn.stages.size {
    return false
  }

  second = if green.start > times.starts[first] { green.start - times.length } else { green.start }
  0 <= green.start < times.length
    and rules.is_in(drawn, green.movement, first)
    and (every stage in 0..drawn.stages.size {
      if light.is_between(stage, first, last) { rules.is_in(drawn, green.movement, stage) }
    })
    and if green.waited is none {
      first == 0
        and last == drawn.stages.size - 1
        and green.start == 0
        and green.end == times.length
    } else {
      rules.leaves(drawn, green.movement, last)
        and green.end == rules.stage_end(times, drawn, last)
        and not light.is_between(light.previous(first, drawn.stages.size), first, last)
        and may_start(second, green.movement, first, times, drawn, table)
    }
}

spec fn may_start(
  second: Int,
  movement: Int,
  stage: Int,
  times: Timetable,
  drawn: Junction,
  table: Table,
) -> Bool {
  0 <= stage < times.starts.size
    and rules.end_before(times, drawn, light.previous(stage, drawn.stages.size), stage)
      <= second
      <= times.starts[stage]
    and rules.is_clear(second, movement, stage, times, drawn, table)
}

// The same movements start. Each is no sooner than it could be alone, and no later than another's.
spec fn is_only_held(starts: [Start?], own: [Start?]) -> Bool {
  starts.size == own.size and every i in 0..own.size {
    (starts[i] is none) == (own[i] is none)
      and if starts[i] is some(held) and own[i] is some(alone) {
        alone.second <= held.second
          and any other in own { other is some(leader) and held.second == leader.second }
      }
  }
}

spec fn serves(green: Green, movement: Int, stage: Int) -> Bool {
  green.movement == movement and light.is_between(stage, green.first_stage, green.last_stage)
}

spec fn follows_previous(stage: Int, times: Timetable, drawn: Junction) -> Bool {
  0 <= stage < times.starts.size
    and times.starts[stage]
      >= rules.end_before(times, drawn, light.previous(stage, drawn.stages.size), stage)
}

spec fn keeps_all(gaps: [Gap], times: Timetable) -> Bool {
  timetable.are_within(gaps, times.starts.size) and every gap in gaps { times.keeps(gap) }
}

// The stage starts late enough for every pause from this movement.
spec fn waits_for(
  stage: Int,
  ending: Int,
  times: Timetable,
  drawn: Junction,
  table: Table,
) -> Bool {
  0 <= stage < times.starts.size and every movement in 0..drawn.movements.size {
    every ended in 0..drawn.stages.size {
      if rules.joins(drawn, movement, stage)
          and rules.leaves(drawn, ending, ended)
          and rules.pause_between(table, ending, movement) is some(pause) {
        times.starts[stage] >= rules.end_before(times, drawn, ended, stage) + pause
      }
    }
  }
}

// They include each green that's always on, and each that starts for one of the first few stages.
spec fn has_greens(greens: [Green], stage_count: Int, signals: Signals) -> Bool {
  every movement, own in signals.lights {
    (own.is_green.has(false)
        or any green in greens { green.movement == movement and green.waited is none })
      and every stage in 0..stage_count {
        if rules.joins(signals.drawn, movement, stage) {
          any green in greens { green.movement == movement and green.first_stage == stage }
        }
      }
  }
}

proof fn some_green_serves(
  greens: [Green],
  movement: Int,
  stage: Int,
  signals: Signals,
  times: Timetable,
) {
  require rules.is_in(signals.drawn, movement, stage)
  require has_greens(greens, signals.drawn.stages.size, signals)
  require every green in greens { is_placed(green, times, signals.drawn, signals.table) }
  claim any green in greens { serves(green, movement, stage) }

  own = signals.lights[movement]
  if own.is_green.find(false) is some(red) { light.green_has_a_start(own, stage, red) }
}

proof fn stages_that_follow_are_in_order(times: Timetable, drawn: Junction) {
  require times.starts.size == drawn.stages.size, times.starts.size > 0, times.starts[0] == 0
  require every stage in 0..times.starts.size { follows_previous(stage, times, drawn) }
  claim rules.is_in_order(times, drawn)

  prove every stage in 0..times.starts.size {
    times.starts[stage] >= 0 and every earlier in 0..stage {
      rules.stage_end(times, drawn, earlier) <= times.starts[stage]
    }
  }
}

// Two greens that are on together share a stage, which is the first stage of one of them.
proof fn placed_greens_are_safe(timed: Cycle, drawn: Junction, table: Table) {
  require rules.is_in_order(timed.times, drawn), has_allowed_stages(drawn, table)
  require every green in timed.greens { is_placed(green, timed.times, drawn, table) }
  claim rules.is_safe(timed, drawn, table)
}
