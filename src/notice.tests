import ./desk { Desk, with_marked_pair_apart }
import ./helpers { at, first_junction, staged_two_roads, stages_of, two_roads }
import ./junction { Junction, Movement, Stage }
import ./space

const mark_applies = "The earlier mark for C1 to yield to P1 applies again."

test "the screen names each stage that loses a movement, after a form or while carrying" {
  keys = each("\x1b[Ze\t30\r", "\x1b[ZmH")
  staged = Junction { ..two_roads(), stages: stages_of([["C2", "P1"], ["P1", "C2"]]) }
  words = Desk.new(staged, keys).words()
  expect words.contains("P1 is out of stage 1") and words.contains("C2 is out of stage 2")
}

test "the screen says so when a marked pair overlaps again" {
  var desk = with_marked_pair_apart()
  desk.press("mHH")
  expect desk.screen.contains(mark_applies)
  desk.press("\r")
  expect desk.screen.contains("C1    y3") and desk.screen.contains("P1  5")
  expect desk.state.plan.junction.stages == stages_of([["C1", "P1"]])
  expect desk.screen.contains("Moved P1. {mark_applies}")
}

test "a mark that applies again hides no other warning" {
  var drawn = Junction { ..staged_two_roads(), stages: stages_of([["C2", "P1"], ["C1", "P1"]]) }
  drawn.movements[2].points = [at(30, -3), at(30, 9)]
  var desk = Desk.new(drawn)
  desk.state.save_problem = "Not saved: the disk is full"
  desk.press("\x1b[Zmg0\r\r")
  for warning in [mark_applies, "P1 is out of stage 1", "Not saved: the disk is full"] {
    expect desk.words().contains(warning)
  }
}

test "more marks than fit on the screen hide no other warning" {
  var drawn = Junction { stages: stages_of([["Rival", "Long"]]) }
  for i in 0..=60 {
    (name, x) = (if i == 0 { "Rival" } else { "P{i}" }, space.Metres(5 * i))
    drawn.movements.push(Movement.new(name, :pedestrian, none, [at(x, 0), at(x, 9)]))
    if i > 0 { drawn.toggle_yield(name, "Long") }
  }

  drawn.movements.push(Movement.new("Long", :pedestrian, none, [at(0, 20), at(300, 20)]))
  var desk = Desk.new(drawn)
  desk.state.save_problem = "Not saved: the disk is full"
  desk.press("\x1b[Zmg\t5\r\r")
  for warning in ["mark for P1 to yield", "Long is out of stage 1", "Not saved: the disk is full"] {
    expect desk.words().contains(warning)
  }
}

test "an edit, undo or redo that outgrows the set length goes through, with a warning" {
  var desk = Desk.new(first_junction(), "4e28\r")
  desk.expect_after("3le12\r", ["Stage 2 lasts 12 s. The set length of 28 s is 2 s too short"])
  expect desk.state.notice is :warning(_)
  desk.press("u")
  expect desk.state.notice == :news("Undone.")
  desk.expect_after("r", ["Redone. The set length of 28 s is 2 s too short"])

  // It isn't repeated by an edit that leaves the figure as it was.
  desk.press("1\teWest\r")
  expect desk.state.notice == :news("Changed S1.")
  desk.expect_after("4e0\ru", ["Undone. The set length of 28 s is 2 s too short"])
}

test "a move that would outgrow the set length says so while it's under way" {
  var desk = Desk.new(first_junction(), "4e28\r1")
  desk.expect_after("\tmg-1000\r", ["The set length of 28 s is 95 s too short"])
  desk.press("\x1b")
  expect not desk.screen.contains("too short")
}

test "the warning of a set length hides no other" {
  var drawn = Junction { ..staged_two_roads(), stages: stages_of([["C2", "P1"], ["C1", "P1"]]) }
  drawn.movements[2].points = [at(30, -3), at(30, 9)]
  drawn.set_length = 29
  var desk = Desk.new(drawn)
  desk.expect_after("\x1b[Zmg0\r\r", [mark_applies, "P1 is out of stage 1", "too short"])
}

test "an edit's news comes first, then a length that's too short, then a mark that applies again" {
  var drawn = Junction { ..first_junction(), set_length: 20 }
  drawn.toggle_yield("C1", "P1")
  for edit point in drawn.movements[1].points { point.x = 25 }
  warnings = "The set length of 20 s is 8 s too short. {mark_applies}"

  var desk = Desk.new(drawn, "\x1b[Zmg15\r")
  expect desk.state.notice == :warning(warnings) and desk.words().contains(warnings)
  desk.press("\r")
  expect desk.state.notice == :warning("Moved P1. {warnings}")
  desk.press("u")
  expect desk.state.notice == :news("Undone.")
  desk.press("r")
  expect desk.state.notice == :warning("Redone. {warnings}")
}
