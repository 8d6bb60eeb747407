import ./desk { Desk }
import ./helpers { staged_two_roads, stages_of, two_roads }

test "undo brings back a movement's place and its stage together" {
  staged = Junction { ..two_roads(), stages: stages_of([["C2", "P1"]]) }
  var desk = Desk.new(staged, "\x1b[ZmH\ru")
  expect desk.state.plan.junction == staged
  desk.press("u")
  expect desk.screen.contains("There's nothing to undo.")
  desk.press("r")
  expect desk.state.plan.junction.stages == stages_of([["C2"]])
    and desk.state.plan.seconds(1, 2) is not none
  desk.press("uwK\rr")
  expect desk.screen.contains("There's nothing to redo.")
}

test "deleting a stage takes just that one, and its redo can be undone" {
  var desk = Desk.new(staged_two_roads(), "3ldur")
  expect desk.state.plan.junction.stages == stages_of([["C1"], ["C1", "P1"], []])
  desk.press("u")
  expect desk.state.plan.junction == staged_two_roads()
}
