// What's claimed of a cycle, in terms of the junction and its table. None of this runs.
import ./conflicts { Table }
import ./cycle { Cycle, Green }
import ./junction { Junction }
import ./timetable { Timetable, is_no_later }

pub spec fn is_in(drawn: Junction, movement: Int, stage: Int) -> Bool {
  0 <= movement < drawn.movements.size
    and 0 <= stage < drawn.stages.size
    and drawn.stages[stage].members.has(drawn.movements[movement].name)
}

// It turns green in the change before this stage.
pub spec fn joins(drawn: Junction, movement: Int, stage: Int) -> Bool {
  is_in(drawn, movement, stage)
    and not is_in(drawn, movement, if stage == 0 { drawn.stages.size - 1 } else { stage - 1 })
}

// Its green ends when this stage does.
pub spec fn leaves(drawn: Junction, movement: Int, stage: Int) -> Bool {
  is_in(drawn, movement, stage)
    and not is_in(drawn, movement, if stage == drawn.stages.size - 1 { 0 } else { stage + 1 })
}

pub spec fn pause_between(table: Table, ending: Int, starting: Int) -> Int? {
  if not (0 <= ending < table.size and 0 <= starting < table[ending].size) { return none }
  table[ending][starting]?.pause.seconds
}

// Only the first stage runs on past its time.
pub spec fn stage_end(times: Timetable, drawn: Junction, stage: Int) -> Int {
  if not 0 <= stage < min(times.starts.size, drawn.stages.size) { return 0 }
  times.starts[stage] + drawn.stages[stage].seconds + if stage == 0 { times.spare } else { 0 }
}

// When stage `ended` last ended, as stage `next` starts.
pub spec fn end_before(times: Timetable, drawn: Junction, ended: Int, next: Int) -> Int {
  stage_end(times, drawn, ended) - if ended < next { 0 } else { times.length }
}

// The stages run from second 0, and each has its full time before any later one, or the next cycle.
pub spec fn is_in_order(times: Timetable, drawn: Junction) -> Bool {
  times.starts.size == drawn.stages.size
    and times.starts.size > 0
    and times.starts[0] == 0
    and every stage in 0..times.starts.size {
      times.starts[stage] >= 0
        and stage_end(times, drawn, stage) <= times.length
        and every earlier in 0..stage { stage_end(times, drawn, earlier) <= times.starts[stage] }
    }
}

// At this second of the change before a stage, all of the movement's pauses have passed.
pub spec fn is_clear(
  second: Int,
  movement: Int,
  stage: Int,
  times: Timetable,
  drawn: Junction,
  table: Table,
) -> Bool {
  every other in 0..drawn.movements.size {
    every ended in 0..drawn.stages.size {
      if leaves(drawn, other, ended) and pause_between(table, other, movement) is some(pause) {
        second >= end_before(times, drawn, ended, stage) + pause
      }
    }
  }
}

// Every member of each stage can be green by the time that it starts.
pub spec fn is_workable(times: Timetable, drawn: Junction, table: Table) -> Bool {
  is_in_order(times, drawn)
    and every stage in 0..drawn.stages.size { is_ready(stage, times, drawn, table) }
}

pub spec fn is_ready(stage: Int, times: Timetable, drawn: Junction, table: Table) -> Bool {
  0 <= stage < times.starts.size and every movement in 0..drawn.movements.size {
    if joins(drawn, movement, stage) {
      is_clear(times.starts[stage], movement, stage, times, drawn, table)
    }
  }
}

// No shorter cycle would work, and in one of this length no stage could start sooner.
pub spec fn is_shortest(times: Timetable, drawn: Junction, table: Table) -> Bool {
  is_workable(times, drawn, table) and every other: Timetable {
    if is_workable(other, drawn, table) {
      times.length < other.length
        or (times.length == other.length and is_no_later(times.starts, other.starts))
    }
  }
}

// In a cycle of this length the first stage couldn't run on for longer, and while it runs on for
// that long no stage could start sooner.
pub spec fn is_filled(times: Timetable, drawn: Junction, table: Table) -> Bool {
  is_workable(times, drawn, table) and every other: Timetable {
    if other.length == times.length and is_workable(other, drawn, table) {
      times.spare > other.spare
        or (times.spare == other.spare and is_no_later(times.starts, other.starts))
    }
  }
}

// It has the set length, unless even the shortest cycle is longer, as it is when that's 0.
pub spec fn has_right_length(times: Timetable, drawn: Junction, table: Table) -> Bool {
  if times.length == drawn.set_length { return is_filled(times, drawn, table) }
  times.length > drawn.set_length and times.spare == 0 and is_shortest(times, drawn, table)
}

pub spec fn is_lit(green: Green, second: Int) -> Bool {
  (green.start <= second < green.end)
    or (green.end <= green.start and (second < green.end or green.start <= second))
}

spec fn is_unending(green: Green, length: Int) -> Bool { green.start == 0 and green.end == length }

// The next start of one green after the other's end is at least their pause later.
pub spec fn keeps_pause(ending: Green, starting: Green, length: Int, table: Table) -> Bool {
  pause = pause_between(table, ending.movement, starting.movement) else return true
  next_start = if starting.start < ending.end { starting.start + length } else { starting.start }
  is_unending(ending, length) or is_unending(starting, length) or next_start >= ending.end + pause
}

// They don't conflict, or one is marked to yield to the other.
pub spec fn may_meet(one: Size, other: Size, drawn: Junction, table: Table) -> Bool {
  max(one, other) < drawn.movements.size
    and (pause_between(table, one, other) is none or any mark in drawn.yields {
      (first, second) = (drawn.movements[one].name, drawn.movements[other].name)
      (mark.movement == first and mark.to == second)
        or (mark.movement == second and mark.to == first)
    })
}

pub spec fn is_safe(timed: Cycle, drawn: Junction, table: Table) -> Bool {
  length = timed.times.length
  every one in timed.greens {
    0 <= one.start < length and 1 <= one.end <= length and every other in timed.greens {
      keeps_pause(one, other, length, table) and every second in 0..length {
        if is_lit(one, second) and is_lit(other, second) {
          may_meet(one.movement, other.movement, drawn, table)
        }
      }
    }
  }
}

pub spec fn is_lit_throughout(green: Green, stage: Int, times: Timetable, drawn: Junction) -> Bool {
  0 <= stage < times.starts.size
    and every second in times.starts[stage]..stage_end(times, drawn, stage) {
      is_lit(green, second)
    }
}

// Each member of a stage is green for all of that stage's time.
pub spec fn serves_every_stage(timed: Cycle, drawn: Junction) -> Bool {
  every stage in 0..drawn.stages.size {
    every movement in 0..drawn.movements.size {
      if is_in(drawn, movement, stage) {
        any green in timed.greens {
          green.movement == movement and is_lit_throughout(green, stage, timed.times, drawn)
        }
      }
    }
  }
}

// No green outlasts its stage, so only those that are on in the first one get its spare seconds.
pub spec fn ends_with_stages(timed: Cycle, drawn: Junction) -> Bool {
  every green in timed.greens {
    (every stage in 0..drawn.stages.size { is_in(drawn, green.movement, stage) })
      or (leaves(drawn, green.movement, green.last_stage)
        and green.end == stage_end(timed.times, drawn, green.last_stage))
  }
}

pub spec fn is_right(found: Cycle?, drawn: Junction, table: Table) -> Bool {
  timed = found else return drawn.stages.size == 0
  is_safe(timed, drawn, table)
    and serves_every_stage(timed, drawn)
    and ends_with_stages(timed, drawn)
    and has_right_length(timed.times, drawn, table)
}
