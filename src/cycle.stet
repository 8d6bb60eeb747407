// When each stage starts, and when each light turns green.
import ./conflicts { Table }
import ./junction { Junction, Stage }
import ./light { Light, stage_after, stage_before }
import ./timetable { Gap, Timetable }

// What kept a movement from turning green sooner.
pub type Wait = stage_end(Size) | pause(movement: Size, seconds: Int) | yielding(to: Size)

// It runs round the cycle's end if `end` is less than `start`.
pub data Green {
  movement: Size,
  first_stage: Size,
  last_stage: Size,
  start: Int,
  end: Int,
  // None if it's always on.
  waited: Wait?,
}

pub fn Green.is_on(self, second: Int) -> Bool {
  if @start < @end { @start <= second < @end } else { second < @end or @start <= second }
}

// Its starts and ends within one cycle, which cuts it in two if it runs round the end.
pub fn Green.spans(self, length: Int) -> List<(Int, Int)> {
  if @start < @end { [(@start, @end)] } else { [(0, @end), (@start, length)] }
}

pub fn Green.seconds(self, length: Int) -> Int { @spans(length).sum(((from, to)) => to - from) }

pub fn Green.text(self) -> Text { "{@start} to {@end}" }

pub const no_greens = "in no stage"

// What's written beside the bar of a movement that has these greens.
pub fn figures(greens: [Green]) -> Text {
  if greens.is_empty() { no_greens } else { greens.map(green => green.text()).join(", ") }
}

// The greens are in the order of the movements, and then of their starts.
pub data Cycle { length: Int, stage_starts: List<Int>, greens: List<Green> }

// Returns none if there are no stages.
pub fn Cycle.of(drawn: Junction, table: Table) -> Cycle? {
  stages = drawn.stages
  if stages.is_empty() { return none }

  lights = drawn.movements.map(movement => Light.new(movement.name, stages))
  times = timetable.shortest(stages.size, gaps(stages, lights, table))
  marks = marks_that_apply(drawn, table)
  var greens = unending_greens(lights, times)
  for stage in 0..stages.size {
    greens.append(greens_from(stage, stages, lights, table, marks, times))
  }

  greens.sort_by(green => (green.movement, green.start))
  Cycle { length: times.length, stage_starts: times.starts, greens }
}

pub fn Cycle.greens_of(self, movement: Size) -> [Green] {
  first = @greens.partition_point(green => green.movement < movement)
  @greens[first..@greens.partition_point(green => green.movement <= movement)]
}

// The movements that turn green in the change before this stage.
fn starters(stage: Size, lights: [Light]) -> List<Size> {
  var found = List<Size>()
  for movement, own in lights {
    if own.turns_green(stage) { found.push(movement) }
  }

  found
}

// Yielding adds no gap, since it holds a movement only until another of its stage is green.
fn gaps(stages: [Stage], lights: [Light], table: Table) -> List<Gap> {
  var found = List<Gap>()
  for to in 0..stages.size { found.append(gaps_to(to, stages, lights, table)) }
  found
}

// A stage waits for the one before it, and for the pauses of the movements that turn green for it.
fn gaps_to(to: Size, stages: [Stage], lights: [Light], table: Table) -> List<Gap> {
  before = stage_before(to, stages.size)
  var found: List<Gap> = [Gap { from: before, to, seconds: stages[before].seconds }]
  starting = starters(to, lights)
  for ending, other in lights {
    from = other.last_ends[to] else continue
    pause =
      starting.filter_map(movement => table[ending][movement]?.pause.seconds).max() else continue
    found.push(Gap { from, to, seconds: stages[from].seconds + pause })
  }

  found
}

// A mark to yield, by its movements' indexes.
data Mark { movement: Size, to: Size }

fn marks_that_apply(drawn: Junction, table: Table) -> List<Mark> {
  drawn.yields
    .map(mark => Mark {
      movement: drawn.find_movement(mark.movement) else panic("a mark names movements"),
      to: drawn.find_movement(mark.to) else panic("a mark names movements"),
    })
    .filter(mark => table[mark.movement][mark.to] is not none)
}

fn unending_greens(lights: [Light], times: Timetable) -> List<Green> {
  var found = List<Green>()
  for movement, own in lights {
    if own.is_green.has(false) { continue }
    found.push(Green {
      movement,
      first_stage: 0,
      last_stage: times.starts.size - 1,
      start: 0,
      end: times.length,
      waited: none,
    })
  }

  found
}

// The second at which stage `ended` last ended, as stage `next` starts. It's counted back from 0 if
// that was in the cycle before.
fn last_end(ended: Size, next: Size, stages: [Stage], times: Timetable) -> Int {
  times.starts[ended] + stages[ended].seconds - if next <= ended { times.length } else { 0 }
}

// When a movement turns green. That's negative if it's ahead of the first stage.
data Start { second: Int, waited: Wait }

// The soonest that a movement could turn green for a stage, if it yielded to nobody.
fn own_start(
  movement: Size,
  stage: Size,
  stages: [Stage],
  lights: [Light],
  table: Table,
  times: Timetable,
) -> Start {
  before = stage_before(stage, stages.size)
  var start = Start { second: last_end(before, stage, stages, times), waited: :stage_end(before) }
  for ending, other in lights {
    ended = other.last_ends[stage] else continue
    pause = table[ending][movement]?.pause.seconds else continue
    second = last_end(ended, stage, stages, times) + pause
    if second > start.second { start = Start { second, waited: :pause(ending, pause) } }
  }

  start
}

// Holds each movement that turns green in one change until those that it yields to have. A ring of
// marks starts together. Of several that hold it equally long, it names the first in the table.
fn give_way(own: [Start?], marks: [Mark]) -> List<Start?> {
  var starts = copy own, is_settled = false
  while not is_settled {
    is_settled = true
    for mark in marks {
      (some(giver), some(taker)) = (starts[mark.movement], starts[mark.to]) else continue
      is_first_equal =
        giver.second == taker.second and giver.waited is :yielding(to) and mark.to < to
      if giver.second < taker.second or is_first_equal {
        starts[mark.movement] = Start { second: taker.second, waited: :yielding(mark.to) }
        is_settled = false
      }
    }
  }

  starts
}

// The greens that start in the change before this stage.
fn greens_from(
  stage: Size,
  stages: [Stage],
  lights: [Light],
  table: Table,
  marks: [Mark],
  times: Timetable,
) -> List<Green> {
  own = List.filled_by(lights.size, movement => {
    if not lights[movement].turns_green(stage) { return none }
    some(own_start(movement, stage, stages, lights, table, times))
  })

  var found = List<Green>()
  for movement, turn in give_way(own, marks) {
    start = turn else continue
    last_stage = lights[movement].next_end(stage)
    found.push(Green {
      movement,
      first_stage: stage,
      last_stage,
      start: if start.second < 0 { start.second + times.length } else { start.second },
      end: times.starts[last_stage] + stages[last_stage].seconds,
      waited: start.waited,
    })
  }

  found
}
