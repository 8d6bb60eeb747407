// When each stage starts, and when each light turns green.
part proofs/cycle

import ./conflicts { Table }
import ./cycle_rules as rules
import ./junction { Junction }
import ./light { Light, stage_after, stage_before }
import ./stages
import ./timetable { Gap, Timetable }

// What kept a movement from turning green sooner.
pub type Wait = stage_end(Size) | pause(movement: Size, seconds: Int) | yielding(to: Size)

// It runs round the cycle's end if `end` is less than `start`.
pub data Green {
  movement: Size,
  first_stage: Size,
  last_stage: Size,
  start: Int,
  end: Int,
  // None if it's always on.
  waited: Wait?,
}

pub fn Green.is_on(self, second: Int) -> Bool {
  if @start < @end { @start <= second < @end } else { second < @end or @start <= second }
}

// Its starts and ends within one cycle, which cuts it in two if it runs round the end.
pub fn Green.spans(self, length: Int) -> List<(Int, Int)> {
  if @start < @end { [(@start, @end)] } else { [(0, @end), (@start, length)] }
}

pub fn Green.seconds(self, length: Int) -> Int { @spans(length).sum(((from, to)) => to - from) }

pub fn Green.text(self) -> Text { "{@start} to {@end}" }

pub const no_greens = "in no stage"

// What's written beside the bar of a movement that has these greens.
pub fn figures(greens: [Green]) -> Text {
  if greens.is_empty() { no_greens } else { greens.map(green => green.text()).join(", ") }
}

// The greens are in the order of the movements, and then of their starts.
pub data Cycle { times: Timetable, greens: List<Green> }

pub spec fn has_allowed_stages(drawn: Junction, table: Table) -> Bool {
  conflicts.is_square(table, drawn.movements.size) and every stage in drawn.stages {
    stages.is_allowed(stage.members, drawn.movements, drawn.yields, table)
  }
}

// Returns none if there are no stages.
pub fn Cycle.of(drawn: Junction, table: Table) -> Cycle? {
  proved require has_allowed_stages(drawn, table)

  claim rules.is_right(result, drawn, table)

  if drawn.stages.is_empty() { return none }

  signals = Signals.new(drawn, table)
  times = signals.times()
  timed = Cycle { times, greens: signals.greens(times) }
  proof placed_greens_are_safe(timed, drawn, table)
  prove every green in timed.greens {
    every stage in 0..drawn.stages.size {
      if serves(green, green.movement, stage) {
        rules.is_lit_throughout(green, stage, timed.times, drawn)
      }
    }
  }

  timed
}

pub fn Cycle.greens_of(self, movement: Size) -> [Green] {
  first = @greens.partition_point(green => green.movement < movement)
  @greens[first..@greens.partition_point(green => green.movement <= movement)]
}

// How long a stage really lasts.
fn stage_seconds(stage: Size, times: Timetable, drawn: Junction) -> Int {
  drawn.stages[stage].seconds + if stage == 0 { times.spare } else { 0 }
}

pub data StageFigure { heading: Text, by_stage: List<Int> }

// What's shown of the stages. With no set length each lasts its time, so that's given just once.
pub fn Cycle.stage_figures(self, drawn: Junction) -> List<StageFigure> {
  var shown: List<StageFigure> = [
    StageFigure { heading: "Start (s)", by_stage: @times.starts },
    StageFigure { heading: "Time (s)", by_stage: drawn.stages.map(stage => Int(stage.seconds)) },
  ]

  if drawn.has_set_length() {
    lasts = List.filled_by(drawn.stages.size, stage => stage_seconds(stage, @times, drawn))
    shown.push(StageFigure { heading: "Lasts (s)", by_stage: lasts })
  }

  shown
}

// A mark to yield, by its movements' indexes.
data Mark { movement: Size, to: Size }

// All that the timing depends on. There's a light for each movement.
type Signals { drawn: read Junction, table: read Table, lights: List<Light>, marks: List<Mark> }
  claim @lights.size == @drawn.movements.size and conflicts.is_square(@table, @lights.size)
  claim every movement, own in @lights {
    own.is_green.size == @drawn.stages.size and every stage in 0..@drawn.stages.size {
      own.is_green[stage] == rules.is_in(@drawn, movement, stage)
    }
  }

fn Signals.new(drawn: Junction, table: Table) -> Signals {
  proved require conflicts.is_square(table, drawn.movements.size)

  claim identical(result.drawn, drawn) and identical(result.table, table)

  lights = drawn.movements.map(movement => Light.new(movement.name, drawn.stages))
  marks = drawn.yields
    .map(mark => Mark {
      movement: drawn.find_movement(mark.movement) else panic("a mark names movements"),
      to: drawn.find_movement(mark.to) else panic("a mark names movements"),
    })
    .filter(mark => table[mark.movement][mark.to] is not none)
  Signals { drawn, table, lights, marks }
}

// No pause or stage is ever cut to meet a set length, so one that's too short isn't used.
fn Signals.times(self) -> Timetable {
  proved require @drawn.stages.size > 0

  claim rules.has_right_length(result, @drawn, @table)

  (count, gaps) = (@drawn.stages.size, @gaps())
  if @drawn.has_set_length()
      and timetable.stretched(count, gaps, @drawn.set_length) is some(found) {
    return found
  }

  timetable.shortest(count, gaps)
}

// Yielding adds no gap, since it holds a movement only until another of its stage is green.
fn Signals.gaps(self) -> List<Gap> {
  proved require @drawn.stages.size > 0

  claim timetable.are_within(result, @drawn.stages.size)
  claim every times: Timetable {
    times.is_valid(@drawn.stages.size, result) == rules.is_workable(times, @drawn, @table)
  }

  var found = List<Gap>()
  for to in 0..@drawn.stages.size {
    invariant every times: Timetable {
      if times.starts.size == @drawn.stages.size and keeps_all(found, times) {
        every stage in 0..to { follows_previous(stage, times, @drawn) }
      }
    }

    invariant every times: Timetable {
      if rules.is_in_order(times, @drawn) {
        keeps_all(found, times)
          == every stage in 0..to { rules.is_ready(stage, times, @drawn, @table) }
      }
    }

    found.append(@gaps_to(to))
  }

  prove every times: Timetable {
    if times.is_valid(@drawn.stages.size, found) { rules.is_in_order(times, @drawn) }
  } by {
    stages_that_follow_are_in_order(times, @drawn)
  }

  found
}

// A stage waits for the one before it, and for the pauses of the movements that turn green for it.
fn Signals.gaps_to(self, to: Size) -> List<Gap> {
  proved require to < @drawn.stages.size

  claim timetable.are_within(result, @drawn.stages.size)
  claim every times: Timetable {
    if times.starts.size == @drawn.stages.size and keeps_all(result, times) {
      follows_previous(to, times, @drawn)
    }
  }

  claim every times: Timetable {
    if rules.is_in_order(times, @drawn) {
      keeps_all(result, times) == rules.is_ready(to, times, @drawn, @table)
    }
  }

  before = stage_before(to, @drawn.stages.size)
  var found: List<Gap> = [Gap { from: before, to, seconds: @drawn.stages[before].seconds }]
  starting = @starters(to)
  for ending, other in @lights {
    invariant timetable.are_within(found, @drawn.stages.size)
    invariant every times: Timetable {
      if rules.is_in_order(times, @drawn) {
        keeps_all(found, times)
          == every done in 0..ending { waits_for(to, done, times, @drawn, @table) }
      }
    }

    from = other.last_ends[to] else continue
    pause =
      starting.filter_map(movement => @table[ending][movement]?.pause.seconds).max() else continue
    gap = Gap { from, to, seconds: @drawn.stages[from].seconds + pause }
    prove every times: Timetable {
      if rules.is_in_order(times, @drawn) {
        times.keeps(gap) == waits_for(to, ending, times, @drawn, @table)
      }
    }

    found.push(gap)
  }

  found
}

// The movements that turn green in the change before this stage.
fn Signals.starters(self, stage: Size) -> List<Size> {
  proved require stage < @drawn.stages.size

  claim every movement in result { rules.joins(@drawn, movement, stage) }
  claim every movement in 0..@lights.size {
    if rules.joins(@drawn, movement, stage) { result.has(movement) }
  }

  var found = List<Size>()
  for movement, own in @lights {
    if own.turns_green(stage) { found.push(movement) }
  }

  found
}

fn Signals.greens(self, times: Timetable) -> List<Green> {
  proved require rules.is_workable(times, @drawn, @table)

  claim every green in result { is_placed(green, times, @drawn, @table) }
  claim every stage in 0..@drawn.stages.size {
    every movement in 0..@lights.size {
      if rules.is_in(@drawn, movement, stage) {
        any green in result { serves(green, movement, stage) }
      }
    }
  }

  var found = @unending_greens(times)
  for stage in 0..@drawn.stages.size { found.append(@greens_from(stage, times)) }

  prove every stage in 0..@drawn.stages.size {
    every movement in 0..@lights.size {
      if rules.is_in(@drawn, movement, stage) {
        any green in found { serves(green, movement, stage) }
      }
    }
  } by {
    some_green_serves(found, movement, stage, self, times)
  }

  found.sorted_by(green => (green.movement, green.start))
}

fn Signals.unending_greens(self, times: Timetable) -> List<Green> {
  proved require rules.is_workable(times, @drawn, @table)

  claim every green in result { is_placed(green, times, @drawn, @table) }
  claim every movement, own in @lights {
    own.is_green.has(false)
      or any green in result { green.movement == movement and green.waited is none }
  }

  var found = List<Green>()
  for movement, own in @lights {
    if own.is_green.has(false) { continue }
    found.push(Green {
      movement,
      first_stage: 0,
      last_stage: times.starts.size - 1,
      start: 0,
      end: times.length,
      waited: none,
    })
  }

  found
}

// The greens that start in the change before this stage.
fn Signals.greens_from(self, stage: Size, times: Timetable) -> List<Green> {
  proved require rules.is_workable(times, @drawn, @table), stage < @drawn.stages.size

  claim every green in result { is_placed(green, times, @drawn, @table) }
  claim every movement in 0..@lights.size {
    if rules.joins(@drawn, movement, stage) {
      any green in result { green.movement == movement and green.first_stage == stage }
    }
  }

  own = List.filled_by(@lights.size, movement => @own_start(movement, stage, times))
  var found = List<Green>()
  for movement, start in give_way(own, @marks) {
    found.push(@green(movement, stage, start else continue, times))
  }

  found
}

fn Signals.green(self, movement: Size, stage: Size, start: Start, times: Timetable) -> Green {
  proved require rules.is_in_order(times, @drawn), rules.joins(@drawn, movement, stage)
  proved require may_start(start.second, movement, stage, times, @drawn, @table)

  claim result.movement == movement and result.first_stage == stage
  claim is_placed(result, times, @drawn, @table)

  last_stage = @lights[movement].next_end(stage)
  Green {
    movement,
    first_stage: stage,
    last_stage,
    start: if start.second < 0 { start.second + times.length } else { start.second },
    end: times.starts[last_stage] + stage_seconds(last_stage, times, @drawn),
    waited: start.waited,
  }
}

// When a movement turns green. That's negative if it's ahead of the first stage.
data Start { second: Int, waited: Wait }

// The soonest that a movement could turn green for a stage if it yielded to nobody, or none if it
// doesn't turn green then.
fn Signals.own_start(self, movement: Size, stage: Size, times: Timetable) -> Start? {
  proved require rules.is_workable(times, @drawn, @table)
  proved require movement < @lights.size, stage < @drawn.stages.size

  claim (result is not none) == rules.joins(@drawn, movement, stage)
  claim if result is some(found) {
    may_start(found.second, movement, stage, times, @drawn, @table)
  }

  if not @lights[movement].turns_green(stage) { return none }

  before = stage_before(stage, @drawn.stages.size)
  var start = Start { second: @last_end(before, stage, times), waited: :stage_end(before) }
  for ending, other in @lights {
    ended = other.last_ends[stage] else continue
    pause = @table[ending][movement]?.pause.seconds else continue
    second = @last_end(ended, stage, times) + pause
    if second > start.second { start = Start { second, waited: :pause(ending, pause) } }
  }

  start
}

// The second at which stage `ended` last ended, as stage `next` starts. It's counted back from 0 if
// that was in the cycle before.
fn Signals.last_end(self, ended: Size, next: Size, times: Timetable) -> Int {
  end = times.starts[ended] + stage_seconds(ended, times, @drawn)
  if next <= ended { end - times.length } else { end }
}

// Holds each movement that turns green in one change until those that it yields to have. A ring of
// marks starts together. Of several that hold it equally long, it names the first in the table.
fn give_way(own: [Start?], marks: [Mark]) -> List<Start?> {
  claim is_only_held(result, own)

  var starts = copy own, is_settled = false
  while not is_settled {
    is_settled = true
    for mark in marks {
      (some(giver), some(taker)) = (starts[mark.movement], starts[mark.to]) else continue
      is_first_equal =
        giver.second == taker.second and giver.waited is :yielding(to) and mark.to < to
      if giver.second < taker.second or is_first_equal {
        starts[mark.movement] = Start { second: taker.second, waited: :yielding(mark.to) }
        is_settled = false
      }
    }
  }

  starts
}
