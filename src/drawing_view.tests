import ./desk { Desk }
import ./helpers { at, staged_two_roads, stages_of, two_roads }
import ./junction { Junction, Movement }

test "the cursor moves by a step that follows the zoom" {
  expect Desk.new(Junction {}, "ll\x1b[A").screen.contains("x 1.00  y 0.50")
  expect Desk.new(Junction {}, "-H++j").screen.contains("x -10.00  y -0.25  step 0.25 m")
}

test "the cursor selects what it's on, and Tab goes through everything" {
  expect Desk.new(two_roads(), "Jjjjjj").screen.contains("S2: stop line")
  expect Desk.new(two_roads(), "kkk").screen.contains("C2: car path from S2, 30.0 m long")
  expect Desk.new(two_roads(), "\t\t\t").screen.contains("C1: car path from S1, 40.0 m long")
  expect Desk.new(two_roads(), "\x1b[Z").screen.contains("P1: crosswalk, 12.0 m long")
  expect Desk.new(two_roads(), "Hm").screen.contains("Put the cursor on something first")
}

test "a junction is drawn with the keys" {
  // At a metre a step: two stop lines, a car path from each, and a crosswalk.
  desk = Desk.new(Junction {}, "-HHjjskkkk\rjjcLLLL\rHHJhhsllll\rhhcKKK\rJJjjjLllwKkk\r")
  expect desk.state.plan.junction == two_roads() and desk.screen.contains("Drew P1.")
}

test "Space bends a path, and Backspace takes a bend back" {
  desk = Desk.new(Junction {}, "-ksjj\rkbL  K \x7fl\r")
  expect desk.state.plan.junction.movements
    == [Movement.new("B1", :bicycle, "S1", [at(0, 0), at(10, 0), at(11, 10)])]
}

test "a car path has to start at a stop line and cross it" {
  expect Desk.new(Junction {}, "c").screen.contains("A car path starts at a stop line.")

  var desk = Desk.new(Junction {}, "-skk\rkcL\r")
  expect desk.screen.contains("C1 has to cross its stop line, S1.")
  expect desk.state.plan.junction.movements.is_empty() and desk.state.gesture is :sketching(_)
  desk.press("\x7fHjjcL\r")
  expect desk.screen.contains("Drew C1.")
}

test "a sketch with no length is refused, and q doesn't lose it" {
  desk = Desk.new(Junction {}, "w\rq")
  expect desk.screen.contains("P1 has to have some length.") and not desk.session.has_quit()
  expect Desk.new(Junction {}, "s\r").screen.contains("S1 has to have some length.")
}

test "the pauses follow a stop line while it's carried, and Esc puts it back" {
  var desk = Desk.new(two_roads(), "\tmHh")
  expect desk.screen.contains("C1     7  8") and desk.screen.contains("C1 to C2: 5 s → 7 s")
  desk.press("\x1b")
  expect desk.screen.contains("C1     5  6") and desk.state.plan.junction == two_roads()
  desk.press("mHh\r")
  expect desk.state.plan.junction.stop_lines[0].ends == [at(-31, -2), at(-31, 2)]
  expect desk.state.plan.junction.movements == two_roads().movements
}

test "a stop line can't be carried off its path" {
  desk = Desk.new(two_roads(), "\tmkkk")
  expect desk.screen.contains("C1 has to cross its stop line, S1.")
  expect desk.state.shown().junction.stop_lines[0].ends == [at(-20, 0), at(-20, 4)]
}

test "Enter drags one point" {
  desk = Desk.new(two_roads(), "\t\t\tn\rhk\r")
  expect desk.state.plan.junction.movements[0].points == [at(-20, 0), at(19, 1)]
}

test "a stage is changed only by where a movement is put down" {
  staged = Junction { ..two_roads(), stages: stages_of([["C2", "P1"]]) }
  expect Desk.new(staged, "\x1b[ZmHH\r").state.plan.junction.stages == stages_of([["C2", "P1"]])

  desk = Desk.new(staged, "\x1b[ZmH\r")
  expect desk.state.plan.junction.stages == stages_of([["C2"]])
  expect desk.screen.contains("P1 is out of stage 1: it conflicts with C2, and neither yields.")
}

test "nothing is exported while the screen shows a move that hasn't been put down" {
  expect not Desk.new(two_roads(), "\tmHo").state.wants_export
  expect Desk.new(two_roads(), "\tmH\ro").state.wants_export
}

test "a deleted movement leaves its stages and marks, and a new one doesn't inherit them" {
  var drawn = Junction { ..two_roads(), stages: stages_of([["C1", "P1"]]) }
  drawn.toggle_yield("C1", "P1")
  found = Desk.new(drawn, "\x1b[ZdwK\r").state.plan.junction
  expect found.movements[2].name == "P1"
    and found.stages == stages_of([["C1"]])
    and found.yields.is_empty()
}

test "a deleted movement takes its own mark to yield with it" {
  found = Desk.new(staged_two_roads(), "\t\t\td").state.plan.junction
  expect found.yields.is_empty() and found.stages == stages_of([[], ["C2", "P1"], ["P1"], []])
}

test "a stop line that's in use can't be deleted" {
  expect Desk.new(two_roads(), "\td").screen.contains("C1 starts at S1, so delete that first.")
  expect Desk.new(two_roads(), "\t\t\td\td").state.plan.junction.stop_lines.size == 1
}
