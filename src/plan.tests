import ./helpers { at, gentle_bend, nearest_point, stages_of, two_roads }
import ./junction { Fault, Movement, StopLine, User, Yield }
import ./model { Corners, Ground, Model, Proportions }
import ./pause { Timing }
import ./space { Metres }

fn Plan.table(self) -> List<List<Int?>> {
  @conflicts.map(row => row.map(cell => cell?.pause.seconds))
}

fn fault_after(change: fn(edit Junction)) -> Fault? {
  var drawn = two_roads()
  change(edit drawn)
  _ = Plan.of(drawn) catch fault { return fault }
  none
}

test "two roads have the pauses that were worked out by hand" {
  // C1 to C2: 3 + (21.5 + 6) / 10 - 8.5 / 11.1 = 4.98
  // C2 to C1: 3 + (11.5 + 6) / 10 - 18.5 / 11.1 = 3.08
  // C1 to P1: 3 + (34 + 6) / 10 - 1.5 / 1.5 = 6, from the near kerb
  // P1 to C1: 10.5 / 1.2 - 30 / 11.1 = 6.05, from the far kerb
  expect Plan.of(two_roads()).table() == [[none, 5, 6], [4, none, none], [7, none, none]]
}

test "moving a stop line back gives more time to clear, and less to wait" {
  var drawn = two_roads()
  drawn.stop_lines[0].ends = [at(-31, -2), at(-31, 2)]
  expect Plan.of(drawn).table() == [[none, 7, 8], [3, none, none], [6, none, none]]
}

test "a path doesn't conflict with what's behind its stop line" {
  var drawn = two_roads()
  drawn.stop_lines[0].ends = [at(1.5, -2), at(1.5, 2)]
  expect Plan.of(drawn).seconds(0, 1) is none and Plan.of(drawn).seconds(0, 2) == 4
}

test "a path that turns on the spot at its very stop line starts square" {
  var drawn = two_roads()
  drawn.movements[1].points = [at(0, 0), at(0, -7), at(0, -13), at(0, 20)]
  drawn.movements[2].points = [at(-5, -12.5), at(5, -12.5)]
  expect Plan.of(drawn).seconds(1, 2) is none

  // From a stop line before the turn, it swings over the crosswalk.
  drawn.stop_lines[1].ends = [at(-2, -9.99), at(2, -9.99)]
  expect Plan.of(drawn).seconds(1, 2) is not none
}

test "where a bicycle merges with cars, the worst point is the end of the shared stretch" {
  var drawn = two_roads()
  drawn.movements.push(Movement.new("B1", :bicycle, "S2", [at(1, -10), at(1, 0), at(20, 0)]))
  found = Plan.of(drawn).conflicts[3][0] else panic("they merge")

  // 1 + (5π + 9 + 2) / 4 - 40 / 11.1 = 4.07
  expect found.pause.seconds == 5 and found.place.x.is_near(20.0, 1e-6)
}

test "two paths from one lane conflict" {
  var drawn = two_roads()
  drawn.movements.push(Movement.new("C3", :car, "S2", [at(0, -10), at(0, -4), at(6, -4)]))
  expect Plan.of(drawn).seconds(1, 3) == 4 and Plan.of(drawn).seconds(3, 1) == 4
}

test "a crosswalk that reaches into the outside of a gentle bend conflicts with it" {
  expect Plan.of(gentle_bend(-8, -1)).table() == [[none, 6], [5, none]]
}

test "a pause is long enough for where a gentle bend really runs" {
  // C1 to P1 needs about 3.04 s.
  expect Plan.of(gentle_bend(-4.5, 9)).table() == [[none, 4], [8, none]]
}

test "a crosswalk that stops short of the inside of a gentle bend doesn't conflict" {
  expect Plan.of(gentle_bend(9, 2)).table() == [[none, none], [none, none]]
}

test "a stop line that's moved back draws a bent path back along its first leg" {
  var drawn = gentle_bend(-8, 8)
  drawn.stop_lines[0].ends = [at(-20, -0.5), at(-20, 0.5)]
  expect Plan.of(drawn).table() == [[none, 4], [6, none]]
}

// They turn about (0, 20), 3 m apart.
fn turning_lanes() -> Junction {
  Junction {
    stop_lines: [StopLine { name: "S1", ends: [at(0, -5), at(0, 2)] }],
    movements: [
      Movement.new("C1", :car, "S1", [at(0, 0), at(20, 0), at(20, 20)]),
      Movement.new("C2", :car, "S1", [at(0, -3), at(23, -3), at(23, 20)]),
    ],
  }
}

test "turning lanes that only touch don't conflict, and share a stage with no mark" {
  found = Plan.of(Junction { ..turning_lanes(), stages: stages_of([["C1", "C2"]]) })
  expect found.table() == [[none, none], [none, none]]
    and found.junction.stages == stages_of([["C1", "C2"]])
}

test "turning lanes that overlap by 2 cm conflict" {
  var drawn = turning_lanes()
  drawn.movements[1].width = 3.04
  expect Plan.of(drawn).table() == [[none, 4], [5, none]]
}

test "a crosswalk that reaches 2 cm into the outside of a turn conflicts with it" {
  var drawn = turning_lanes()
  drawn.movements[1] = Movement.new("P1", :pedestrian, none, [at(8.2, -2.56), at(16.68, 2.73)])
  expect Plan.of(drawn).seconds(0, 1) is not none and Plan.of(drawn).seconds(1, 0) is not none
}

test "where turning lanes only touch doesn't count towards the pause for where they cross" {
  var drawn = turning_lanes()
  drawn.movements[0].points = [at(0, 0), at(20, 0), at(20, 40), at(20, 60)]
  drawn.movements[1].points = [at(0, -3), at(23, -3), at(23, 43), at(0, 43)]

  // They touch until C2 turns across C1 at (23, 20), where C1 has come 10π m, and C2 11.5π m.
  found = Plan.of(drawn)
  spots = band.overlap(found.routes[0].band, found.routes[1].band)
  expect spots.map(spot => spot.first.least).min() == 31.415
  expect spots.map(spot => spot.second.least).min() == 36.128
}

test "paths that overlap by just a micrometre get the same answer in both directions" {
  // Floats find this overlap when they start from P2, and not from P1.
  movements = [
    Movement.new("P1", :pedestrian, none, [at(9000, 9000), at(9058.81, 9089.58)]),
    Movement.new("P2", :pedestrian, none, [at(9037.08, 9064.99), at(9095.89, 9154.57)]),
  ].map(movement => Movement { ..movement, width: 4.67 })
  found = Plan.of(Junction { movements: each(movements, movements.reversed()) })
  expect (found.seconds(0, 1) is none) == (found.seconds(1, 0) is none)
}

test "a junction that makes no sense is refused" {
  expect fault_after(drawn => drawn.movements[0].name = "S2") == :name_used_twice("S2")
  expect fault_after(drawn => drawn.movements[0].stop_line = "S9") == :unknown_name("S9")
  expect fault_after(drawn => drawn.movements[0].stop_line = none) == :needs_stop_line("C1")
  expect fault_after(drawn => drawn.movements[2].stop_line = "S1")
    == :crosswalk_with_stop_line("P1")
  expect fault_after(drawn => drawn.movements[2].points.truncate(1)) == :no_length("P1")
  expect fault_after(drawn => drawn.stop_lines[0].ends[0] = at(-20, 2)) == :no_length("S1")
  expect fault_after(drawn => drawn.stop_lines[0].ends[0] = at(-20, 1))
    == :misses_stop_line("C1", "S1")
}

test "a stage or a mark has to name movements, and two can't yield to each other" {
  expect fault_after(drawn => drawn.stages = stages_of([["S1"]])) == :unknown_name("S1")
  expect fault_after(drawn => drawn.toggle_yield("C1", "C9")) == :unknown_name("C9")
  marks: List<Yield> = [Yield { movement: "C1", to: "C2" }, Yield { movement: "C2", to: "C1" }]
  expect fault_after(drawn => drawn.yields = marks) == :both_yield("C1", "C2")
}

test "a stage can't name a movement twice, and a mark can't be repeated" {
  expect fault_after(drawn => drawn.stages = stages_of([["C1"], ["C2", "P1", "C2"]]))
    == :twice_in_stage("C2", 1)
  expect fault_after(drawn => drawn.stages = stages_of([["C1"], ["C1"]])) is none
  mark = Yield { movement: "C1", to: "P1" }
  expect fault_after(drawn => drawn.yields = [mark, mark]) == :marked_twice("C1", "P1")
}

test "of two movements that conflict, the later one is taken out of the stage" {
  found = Plan.of(Junction { ..two_roads(), stages: stages_of([["C1"], ["C2", "C1", "P1"]]) })
  expect found.junction.stages == stages_of([["C1"], ["C2", "P1"]])
  expect found.removals == [Removal { stage: 1, name: "C1", rival: "C2" }]
}

test "a mark lets just that pair share a stage, and doesn't change a pause" {
  var drawn = Junction { ..two_roads(), stages: stages_of([["P1", "C1", "C2"]]) }
  drawn.toggle_yield("C1", "P1")
  expect Plan.of(drawn).junction.stages == stages_of([["P1", "C1"]])
  expect Plan.of(drawn).table() == Plan.of(two_roads()).table()

  drawn.toggle_yield("P1", "C1")
  expect drawn.yields == [Yield { movement: "P1", to: "C1" }]
  drawn.toggle_yield("P1", "C1")
  expect Plan.of(drawn).junction.stages == stages_of([["P1", "C2"]])
}

test "widening a crosswalk into a lane takes it out of their stage" {
  var drawn = Junction { ..two_roads(), stages: stages_of([["C2", "P1"]]) }
  drawn.movements[2].width = 21
  expect Plan.of(drawn).removals.is_empty()
  drawn.movements[2].width = 21.01
  expect Plan.of(drawn).junction.stages == stages_of([["C2"]])
}

test "a change of stage waits for its worst pair, and not for a movement that stays green" {
  var drawn = Junction {
    ..two_roads(),
    stages: stages_of([["C1"], ["C2", "P1"], ["C1", "P1"], []]),
  }

  drawn.toggle_yield("C1", "P1")
  found = Plan.of(drawn)
  expect found.stage_change_seconds(0, 1) == 6 and found.stage_change_seconds(1, 0) == 7
  expect found.stage_change_seconds(2, 1) == 5 and found.stage_change_seconds(1, 2) == 4
  expect found.stage_change_seconds(0, 2) == 0 and found.stage_change_seconds(0, 3) == 0
}

type Centimetres = Int where 1 <= it <= 500
type Degrees = Int where -60 <= it <= 60

// Of a path's length. A negative one is behind its start.
type Percent = Int where -50 <= it <= 80

// A movement, and where its stop line goes across it.
type Sample {
  corners: Corners,
  user: User,
  width: Centimetres,
  timing: Timing,
  stop_at: Percent,
  slant: Degrees,
}

// Adds it to the junction and returns its model, unless the model can't draw it.
fn Sample.draw(self, proportions: Proportions, edit drawn: Junction) -> Ground? {
  points = proportions.points(@corners)
  var centre = try Model.through(points)
  var movement = Movement.new("M{drawn.movements.size}", @user, none, points)
  (movement.width, movement.timing) = (Metres.units(@width), @timing)
  if @user is not :pedestrian {
    (place, heading) = centre.at(centre.length() * F64(@stop_at) / 100.0)
    angle = F64(@slant).to_radians()
    arm = heading.perpendicular().rotate(Vector { x: angle.cos(), y: angle.sin() })
    ends = [nearest_point(place - arm), nearest_point(place + arm)]
    centre = try centre.beyond(ends[0].vector(), ends[1].vector())

    // It goes first, so that only its name ties it to its movement.
    drawn.stop_lines.insert(0, StopLine { name: "S{drawn.movements.size}", ends })
    movement.stop_line = drawn.stop_lines[0].name
  }

  drawn.movements.push(movement)
  Ground { centre, width: F64(@width) / 100.0, is_two_way: @user is :pedestrian }
}

// The formula in README.md.
fn seconds_needed(ending: Timing, starting: Timing, clearing: F64, arriving: F64) -> F64 {
  F64(ending.overrun.units) / 100.0
    + (100.0 * clearing + F64(ending.length.units)) / F64(ending.clearing_speed.units)
    - 100.0 * arriving / F64(starting.arriving_speed.units)
}

fn expect_true_pause(found: Plan, grounds: [Ground], row: Size, column: Size) {
  (slow, fast) = (found.junction.movements[row].timing, found.junction.movements[column].timing)
  (ending, starting, listed) = (grounds[row], grounds[column], found.seconds(row, column))

  // It's long enough wherever they overlap.
  for place in ending.rim() + starting.rim() {
    for clearing in ending.distances_to(place, -1e-5) {
      for arriving in starting.distances_to(place, -1e-5) {
        expect listed is some(seconds)
          and F64(seconds) >= seconds_needed(slow, fast, clearing - 1e-5, arriving + 1e-5)
      }
    }
  }

  // It's no longer than one place that's really on both of them needs.
  conflict = found.conflicts[row][column] else return
  worst = conflict.pause.worst
  (clearing, arriving) = (F64(worst.clearing.units) / 1000.0, F64(worst.arriving.units) / 1000.0)
  expect ending.covers_between(conflict.place, clearing - 0.002, clearing + 1e-5)
  expect starting.covers_between(conflict.place, arriving - 1e-5, arriving + 0.002)
  expect listed is some(seconds)
    and F64(seconds) <= max(seconds_needed(slow, fast, clearing, arriving).ceil(), 0.0)
}

test "any junction's pauses are those of the model, from its stop lines and at its widths" (
  samples: [Sample; 3],
  proportions: Proportions,
) {
  var drawn = Junction {}, grounds = List<Ground>()
  for sample in samples {
    grounds.push(sample.draw(proportions, edit drawn) else continue)
  }

  found = Plan.of(drawn)
  for row in 0..grounds.size {
    for column in 0..grounds.size {
      if row != column { expect_true_pause(found, grounds, row, column) }
    }
  }
}
