import ./helpers {
  example, example_with, example_with_five_stages, example_with_short_stage, first_junction,
}
import ./junction { Stage }
import ./plan { Plan }

fn cycle_of(drawn: Junction) -> Cycle { Plan.of(drawn).cycle else panic("it has stages") }

// Such as "28 s: C1 0-10, P1 13-23".
fn summary(drawn: Junction) -> Text {
  timed = cycle_of(drawn)
  greens =
    timed.greens.map(green => "{drawn.movements[green.movement].name} {green.start}-{green.end}")
  "{timed.times.length} s: {greens.join(", ")}"
}

fn waits(drawn: Junction, name: Str) -> List<Text> {
  movement = drawn.find_movement(name) else panic("it's drawn")
  cycle_of(drawn).greens_of(movement).map(green => match green.waited {
    none => "nothing"
    some(:stage_end(stage)) => "stage {stage + 1}"
    some(:pause(ending, seconds)) => "{seconds} s from {drawn.movements[ending].name}"
    some(:yielding(to)) => "{drawn.movements[to].name}"
  })
}

test "the first junction's cycle follows its stages' times and its stop line" {
  var drawn = first_junction()
  expect summary(drawn) == "28 s: C1 0-10, P1 13-23"
  drawn.stages[0].seconds = 30
  expect summary(drawn) == "48 s: C1 0-30, P1 33-43"
  for edit end in drawn.stop_lines[0].ends { end.x = -10 }
  expect summary(drawn) == "48 s: C1 0-30, P1 34-44"
}

test "an empty stage is all red, and a pause runs on through it" {
  var drawn = first_junction()
  drawn.stages.push(Stage { members: [], seconds: 2 })
  expect cycle_of(drawn).times.starts == [0, 13, 23] and summary(drawn) == "28 s: C1 0-10, P1 13-23"
  drawn.stages[2].seconds = 8
  expect summary(drawn) == "31 s: C1 0-10, P1 13-23"
}

test "a movement in every stage is always green, one in none never is, and no stages make no cycle" {
  var drawn = first_junction()
  drawn.stages.truncate(1)
  expect summary(drawn) == "10 s: C1 0-10" and waits(drawn, "C1") == ["nothing"]
  drawn.stages.clear()
  expect Plan.of(drawn).cycle is none
}

test "a movement turns green ahead of its stage, but not ahead of one that it yields to" {
  expect cycle_of(example()).times.starts == [0, 19]
  expect summary(example())
    == "40 s: C1 38-10, C2 17-29, C3 38-10, C4 17-29, C5 0-10, C6 19-29, B1 0-10, B2 0-10, P1 19-29, P2 35-10, P3 19-29, P4 35-10"
  expect waits(example(), "C1") == ["9 s from P1"]
  expect waits(example(), "C5") == ["B2"] and waits(example(), "C6") == ["P3"]
}

test "a pause holds across a short stage" {
  drawn = example_with_short_stage()
  expect summary(drawn) == "34 s: B1 21-31, P1 0-10, P2 10-12"
  expect waits(drawn, "P2") == ["stage 1"] and waits(drawn, "B1") == ["11 s from P1"]
}

test "a pause holds round the cycle's end" {
  drawn = example_with([("P2", 2), ("B1", 10), ("P1", 10)])
  expect cycle_of(drawn).times.starts == [0, 2, 15]
  expect summary(drawn) == "34 s: B1 2-12, P1 15-25, P2 25-2"
}

test "the cycle is no longer than it has to be" {
  expect summary(example_with([("C5", 2), ("B1", 5), ("P1", 2), ("P3", 1)]))
    == "21 s: C5 0-2, B1 2-7, P1 10-12, P3 16-17"
}

test "a movement may be green twice, or stay green from the last stage to the first" {
  drawn = example_with_five_stages()
  expect cycle_of(drawn).times.starts == [0, 15, 29, 43, 57]
  expect summary(drawn) == "67 s: C1 0-10, C1 29-39, C2 15-25, C3 57-10, C4 43-53"
}

test "a pair's pauses hold even if one yields, and they share their only stage" {
  var drawn = first_junction()
  drawn.toggle_yield("C1", "P1")
  drawn.stages = [Stage.new(["C1", "P1"]), Stage { members: [], seconds: 1 }]
  expect summary(drawn) == "15 s: C1 0-10, P1 13-10"
}

test "a mark whose pair is apart holds up nothing" {
  var drawn = example()
  drawn.toggle_yield("P2", "B1")
  expect cycle_of(drawn) == cycle_of(example())
}

test "a movement that waits holds up those that yield to it" {
  var drawn = example()
  drawn.toggle_yield("P4", "C5")
  expect summary(drawn).contains("P4 0-10") and waits(drawn, "P4") == ["C5"]
}

fn spare_of(drawn: Junction) -> Int { cycle_of(drawn).times.spare }

test "a set length is kept as the stages' times change, and the stop line moves" {
  var drawn = Junction { ..first_junction(), set_length: 60 }
  expect summary(drawn) == "60 s: C1 0-42, P1 45-55" and spare_of(drawn) == 32
  drawn.stages[1].seconds = 20
  expect summary(drawn) == "60 s: C1 0-32, P1 35-55" and spare_of(drawn) == 22
  drawn.stages[0].seconds = 15
  expect summary(drawn) == "60 s: C1 0-32, P1 35-55" and spare_of(drawn) == 17
  for edit end in drawn.stop_lines[0].ends { end.x = -10 }
  expect summary(drawn) == "60 s: C1 0-32, P1 36-56"
}

test "the spare seconds go to whichever stage is first" {
  var drawn = Junction { ..first_junction(), set_length: 60 }
  drawn.stages.swap(0, 1)
  expect summary(drawn) == "60 s: C1 47-57, P1 0-42"
}

test "stage 1 may run on beyond 300 s, and fills the cycle if it's alone" {
  var drawn = Junction { ..first_junction(), set_length: 600 }
  expect summary(drawn) == "600 s: C1 0-582, P1 585-595"
  drawn.stages.truncate(1)
  expect summary(drawn) == "600 s: C1 0-600" and spare_of(drawn) == 590
  drawn.stages.clear()
  expect Plan.of(drawn).cycle is none
}

test "in a set length, greens start early, yield and wait as before" {
  var drawn = Junction { ..example(), set_length: 60 }
  expect cycle_of(drawn).times == Timetable { length: 60, starts: [0, 39], spare: 20 }
  for green in ["C1 58-30,", "C2 37-49,", "P2 55-30,", "C5 0-30,"] {
    expect summary(drawn).contains(green)
  }

  expect waits(drawn, "C5") == ["B2"]

  drawn.movements[drawn.find_movement("P1") else panic("it's drawn")].timing.clearing_speed = 1
  expect cycle_of(drawn).times == Timetable { length: 60, starts: [0, 37], spare: 18 }
  expect summary(drawn).starts_with("60 s: C1 58-28, C2 35-47,")
  expect waits(drawn, "C1") == ["11 s from P1"]
}

test "stage 1 also gets the seconds in which it only waited for a pause across it" {
  var drawn = Junction { ..example_with([("P2", 2), ("B1", 10), ("P1", 10)]), set_length: 40 }
  expect summary(drawn) == "40 s: B1 17-27, P1 30-40, P2 0-17" and spare_of(drawn) == 15
  drawn.set_length = 34
  expect summary(drawn) == "34 s: B1 11-21, P1 24-34, P2 0-11" and spare_of(drawn) == 9
}

test "a set length that's too short cuts no pause and no stage" {
  drawn = example_with([("P2", 2), ("B1", 10), ("P1", 10)])
  expect cycle_of(Junction { ..drawn, set_length: each(1, 22, 33) }) == cycle_of(drawn)
}
