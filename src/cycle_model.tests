// A slow model of the cycle, from the rules in NOTES.md. It tries every timetable, and then runs
// the lights second by second.
import random
import ./conflicts { Conflict, Table }
import ./cycle { Cycle, Wait }
import ./helpers { row_of_crosswalks }
import ./junction { Junction, SetLength, Stage }
import ./pause { Meeting, Pause }
import ./space { Vector }
import ./stages

const movement_count = 5

// Its table is made up, so that pauses are short and often equal.
type Model { drawn: Junction, table: Table }

fn conflict_of(seconds: Int) -> Conflict {
  Conflict {
    pause: Pause { seconds, worst: Meeting { clearing: 0, arriving: 0 } },
    place: Vector.zero(),
  }
}

fn Model.new(seed: u64) -> Model {
  var rng = random.new(seed), drawn = row_of_crosswalks(movement_count)
  var table: Table = List.filled(movement_count, List.filled(movement_count, none))
  names = drawn.movements.map(movement => movement.name)
  for j in 0..movement_count {
    for i in 0..j {
      if rng.below(3) > 0 {
        table[i][j] = conflict_of(rng.below(8))
        table[j][i] = conflict_of(rng.below(8))
      }

      match rng.below(5) {
        0 | 1 => drawn.toggle_yield(names[i], names[j])
        2 | 3 => drawn.toggle_yield(names[j], names[i])
        else => {}
      }
    }
  }

  share = 1 + rng.below(3)
  for _ in 0..=rng.below(5) {
    drawn.stages.push(Stage {
      members: names.filter(_ => rng.below(4) < share),
      seconds: 1 + rng.below(3),
    })
  }

  drawn.stages = stages.settle(drawn, table).0
  Model { drawn, table }
}

// Stages are counted on from one cycle to the next, and back into earlier ones.
fn Model.stage(self, turn: Int) -> read Stage { @drawn.stages[turn.floor_mod(@drawn.stages.size)] }

fn Model.is_in(self, movement: Size, turn: Int) -> Bool {
  @stage(turn).members.has(@drawn.movements[movement].name)
}

fn Model.joins(self, movement: Size, turn: Int) -> Bool {
  @is_in(movement, turn) and not @is_in(movement, turn - 1)
}

// The movements that this one can't start before, in the change before a stage.
fn Model.leaders(self, movement: Size, turn: Int) -> List<Size> {
  names = @drawn.movements.map(each_one => each_one.name)
  List.filled_by(movement_count, other => Size(other)).filter(other => {
    @table[movement][other] is not none
      and @joins(other, turn)
      and @drawn.yields_to(names[movement], names[other])
  })
}

// Stage 1 runs on past its time for `spare` seconds.
type Attempt { length: Int, starts: List<Int>, spare: Int = 0 }

fn Model.end(self, attempt: Attempt, turn: Int) -> Int {
  count = @drawn.stages.size
  attempt.length * turn.floor_div(count)
    + attempt.starts[turn.floor_mod(count)]
    + @stage(turn).seconds
    + if turn.floor_mod(count) == 0 { attempt.spare } else { 0 }
}

// The first pause that hasn't passed at this second, in the change before a stage.
fn Model.running_pause(self, attempt: Attempt, movement: Size, turn: Int, second: Int) -> Wait? {
  for other in 0..movement_count {
    seconds = @table[other][movement]?.pause.seconds else continue
    for earlier in turn - 2 * @drawn.stages.size..turn {
      if second < @end(attempt, earlier) + seconds
          and @is_in(other, earlier)
          and not @is_in(other, earlier + 1) {
        return :pause(other, seconds)
      }
    }
  }

  none
}

// Every timetable that begins like this one, and in which each stage's members can be green.
fn Model.completions(self, attempt: Attempt) -> List<Attempt> {
  free = @end(attempt, attempt.starts.size - 1)
  if free > attempt.length { return [] }

  if attempt.starts.size < @drawn.stages.size {
    var found = List<Attempt>()
    for start in free..attempt.length {
      found.append(@completions(Attempt { ..attempt, starts: attempt.starts + [start] }))
    }

    return found
  }

  for turn, start in attempt.starts {
    for movement in 0..movement_count {
      if @joins(movement, turn) and @running_pause(attempt, movement, turn, start) is not none {
        return []
      }
    }
  }

  [attempt]
}

// The first second at which no pause is running for the movement, or for any that it has to follow.
fn Model.start(self, attempt: Attempt, movement: Size, turn: Int) -> Int {
  var group: List<Size> = [movement], second = @end(attempt, turn - 1)
  for _ in 0..movement_count {
    for leader in group.flat_map(member => @leaders(member, turn)) { _ = group.push_unique(leader) }
  }

  while group.any(member => @running_pause(attempt, member, turn, second) is not none) {
    second += 1
  }

  second
}

fn Model.wait(self, attempt: Attempt, movement: Size, turn: Int) -> Wait {
  second = @start(attempt, movement, turn)
  if second == @end(attempt, turn - 1) {
    return :stage_end((turn - 1).floor_mod(@drawn.stages.size))
  }

  if @running_pause(attempt, movement, turn, second - 1) is some(running) { return running }

  equals = @leaders(movement, turn).filter(leader => @start(attempt, leader, turn) == second)
  :yielding(equals[0])
}

// Each green's start and end, and what it waited for.
fn Model.greens(self, attempt: Attempt, movement: Size) -> List<(Int, Int, Wait?)> {
  var found = List<(Int, Int, Wait?)>()
  for turn in 0..@drawn.stages.size {
    if not @joins(movement, turn) { continue }
    var last: Int = turn
    while @is_in(movement, last + 1) { last += 1 }
    found.push(
      (
        @start(attempt, movement, turn).floor_mod(attempt.length),
        (@end(attempt, last) - 1).floor_mod(attempt.length) + 1,
        @wait(attempt, movement, turn),
      )
    )
  }

  if found.is_empty() and @is_in(movement, 0) { found.push((0, attempt.length, none)) }
  found.sorted_by(green => green.0)
}

fn Model.cycle_at(self, set_length: SetLength) -> Cycle {
  Cycle.of(Junction { ..@drawn, set_length }, @table) else panic("it has a stage")
}

fn Model.expect_same_cycle(self) {
  timed = @cycle_at(0)
  for length in 1..timed.times.length {
    expect @completions(Attempt { length, starts: [0] }).is_empty()
  }

  expect timed.times.spare == 0
  @expect_same_starts(timed)
}

// Sets the length to this much more than the shortest cycle's, and to a second less than that one.
fn Model.expect_same_set_cycle(self, extra: Size) {
  shortest = @cycle_at(0)
  expect @cycle_at(shortest.times.length - 1) == shortest

  length = shortest.times.length + extra
  timed = @cycle_at(length)
  expect timed.times.length == length
  for spare in timed.times.spare + 1..length {
    expect @completions(Attempt { length, starts: [0], spare }).is_empty()
  }

  @expect_same_starts(timed)
}

// Given its length and its spare seconds, each stage and each green starts as early as it can.
fn Model.expect_same_starts(self, timed: Cycle) {
  chosen = Attempt {
    length: timed.times.length,
    starts: timed.times.starts,
    spare: timed.times.spare,
  }

  allowed = @completions(Attempt { ..chosen, starts: [0] })
  expect allowed.has(chosen)
  for other in allowed {
    for stage, start in chosen.starts { expect start <= other.starts[stage] }
  }

  for movement in 0..movement_count {
    expect timed.greens_of(movement).map(green => (green.start, green.end, green.waited))
      == @greens(chosen, movement)
  }
}

test "any junction's cycle is the model's" (seed: u64) { Model.new(seed).expect_same_cycle() }

// A ring of marks, or a tie between two of them, is too rare for the test above to meet every time.
test "thousands of junctions have the model's cycle" {
  set_time_limit(120s)
  for seed in 0..3000 { Model.new(u64(seed)).expect_same_cycle() }
}

test "any junction's cycle in a set length is the model's" (seed: u64, extra: u8) {
  Model.new(seed).expect_same_set_cycle(extra)
}

test "thousands of junctions have the model's cycle in a set length" {
  set_time_limit(120s)
  for seed in 0..3000 { Model.new(u64(seed)).expect_same_set_cycle(seed % 8) }
}
