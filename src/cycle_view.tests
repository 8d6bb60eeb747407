import ./desk { Desk }
import ./helpers {
  example, example_with, example_with_five_stages, example_with_short_stage, first_junction,
  first_junction_keys, row_of_crosswalks,
}
import ./junction { Junction, Stage }

test "the cycle screen has the length, the stages' starts, and each movement's bar and figures" {
  expect Desk.new(example(), "4").screen.lines()[1..18].join("\n") == """
    The cycle is 40 s.
              Stage 1 Stage 2
    Start (s)       0      19
    Time (s)       10      10
         1                  2
    ▸ C1 ██████████····························██ 38 to 10
      C2 ·················████████████··········· 17 to 29
      C3 ██████████····························██ 38 to 10
      C4 ·················████████████··········· 17 to 29
      C5 ██████████······························ 0 to 10
      C6 ···················██████████··········· 19 to 29
      B1 ██████████······························ 0 to 10
      B2 ██████████······························ 0 to 10
      P1 ···················██████████··········· 19 to 29
      P2 ██████████·························█████ 35 to 10
      P3 ···················██████████··········· 19 to 29
      P4 ██████████·························█████ 35 to 10
    """
}

test "the cycle screen says what each of the chosen movement's starts waited for" {
  short = example_with_short_stage()
  twice = example_with_five_stages()
  (drawn, row, sentence) = each(
    (example(), 0, "38 to 10: C1 waited for the 9 s from P1."),
    (example(), 4, "0 to 10: C5 waited for B2, to which it yields."),
    (short, 9, "10 to 12: P2 waited for the end of stage 1."),
    (short, 6, "21 to 31: B1 waited for the 11 s from P1."),
    (short, 0, "C1 is in no stage, so it's never green."),
    (twice, 0, "0 to 10: C1 waited for the end of stage 5."),
    (twice, 0, "29 to 39: C1 waited for the 4 s from C2."),
  )

  expect Desk.new(drawn, "4" + "j".repeat(row)).screen.contains(sentence)
}

test "a green or a red that's shorter than a column still shows in its bar" {
  var desk = Desk.new(example_with([("C1", 300), ("C3", 1), ("C1", 300)]))
  desk.expect_after("4", ["█▒", "▒█", "·▒", "▒·"])
}

test "the arrows reach every figure, with many movements, stages and seconds, and long names" {
  var drawn = Junction { ..row_of_crosswalks(30), set_length: each(0, 600) }
  (is_slow, extra) = (each(false, true), each("", "東".repeat(60)))
  for edit movement in drawn.movements {
    movement.name = movement.name + extra
    if is_slow {
      (movement.timing.clearing_speed, movement.points[1].y) = (0.01, 10_000)
    }
  }

  // The first is green in every other stage, and the last twelve in none.
  for i in 0..18 {
    for member in [0, max(i, 1)] { drawn.stages.push(Stage.new([drawn.movements[member].name])) }
  }

  var desk = Desk.new(drawn, "4")
  desk.state.save_problem = "Not saved: the disk is full"
  timed = Plan.of(drawn).cycle else panic("it has stages")
  for row in 0..30 {
    var seen = "", beside_bar = ""
    for _ in 0..if row < 2 { 36 } else { 1 } {
      seen.add(desk.words())
      lines = desk.screen.lines()
      beside_bar.add(
        lines.first_where(line => line.starts_with("▸ P{row + 1}"))
          else panic("the chosen row is shown")
      )
      desk.press(if row == 0 { "\x1b[C" } else { "\x1b[D" })
    }

    for green in timed.greens_of(row) {
      expect beside_bar.contains(" {green.start} to {green.end}")
      expect seen.contains("Green from {green.start} to {green.end}: P{row + 1}")
      if green.waited is some(:pause(ending, seconds)) {
        expect seen.contains("waited for the {seconds} s from P{ending + 1}")
      }
    }

    expect beside_bar.contains("in no stage") == (row >= 18)
    desk.press("\x1b[B")
  }

  for stage, start in timed.times.starts {
    lines = desk.screen.lines()
    top = if drawn.has_set_length() { 4 } else { 3 }
    expect lines[top].words().has("{stage + 1}") and lines[top + 1].words().has("{start}")
    desk.press("\x1b[C")
  }
}

test "the cycle screen follows a stage's time, a stop line and an undo" {
  var desk = Desk.new(Junction {}, "{first_junction_keys}3a aj ")
  expect desk.state.plan.junction == first_junction()
  desk.expect_after("4", ["The cycle is 28 s.", "· 0 to 10 P1", "· 13 to 23"])
  desk.expect_after("3he30\r4", ["The cycle is 48 s.", "· 0 to 30 P1", "· 33 to 43"])
  desk.expect_after("1\tmHH\r4", ["The cycle is 48 s.", "· 34 to 44"])
  desk.expect_after("u", ["The cycle is 48 s.", "· 33 to 43"])
}

test "the cycle screen follows stages that are added and deleted, until there's no cycle" {
  var desk = Desk.new(first_junction())
  desk.expect_after("3ae2\r4", ["The cycle is 28 s.", "Start (s) 0 13 23 Time (s) 10 10 2 "])
  desk.expect_after("3e8\r4ll", ["The cycle is 31 s."])
  desk.expect_after("3dd4", [
    "The cycle is 10 s.",
    "█ 0 to 10 P1",
    "· in no stage",
    "In no stage: P1",
    "C1 is always green.",
  ])
  desk.expect_after("3d4", ["There's no cycle", "In no stage: C1, P1"])
  expect Desk.new(Junction {}, "3a4jl").screen.contains("The cycle is 10 s.")
}

test "the cycle screen follows a stage that's moved" {
  drawn = example_with_short_stage()
  var desk = Desk.new(drawn)
  desk.expect_after("3>>>4", [
    "The cycle is 34 s.",
    "Start (s) 0 2 15 Time (s) 2 10 10 ",
    "25 to 2 P3",
    "2 to 12 B2",
    "15 to 25 P2",
  ])
  desk.expect_after("uu", ["Start (s) 0 10 21 "])
  expect desk.state.plan.junction == drawn
}

test "e on the cycle screen sets the length, which is undone and redone like any edit" {
  var desk = Desk.new(first_junction(), "4")
  expect desk.screen.replace("\u{a0}", " ").contains("e set the length")
    and desk.screen.contains("quit")
  desk.expect_after("e60\r", [
    "Set the length to 60 s.",
    "The cycle is 60 s.",
    "0 to 42",
    "45 to 55",
  ])
  expect desk.state.plan.junction == Junction { ..first_junction(), set_length: 60 }
  desk.expect_after("3", ["Time (s) 10 10 "])

  // With nothing typed, it isn't an edit.
  desk.expect_after("4e\ru", ["The cycle is 28 s."])
  desk.expect_after("r", ["The cycle is 60 s."])
  desk.expect_after("e0\r", ["No length is set.", "The cycle is 28 s."])
  expect desk.state.plan.junction == first_junction()
}

test "the cycle screen gives the set length, the spare seconds and how long each stage lasts" {
  desk = Desk.new(example(), "4e60\rjjjj")
  expect desk.screen.lines()[1..7].join("\n") == """
    The cycle is 60 s.
    The set length is 60 s, and stage 1 got 20 s spare.
              Stage 1 Stage 2
    Start (s)       0      39
    Time (s)       10      10
    Lasts (s)      30      10
    """
  expect desk.screen.contains("0 to 30: C5 waited for B2, to which it yields.")
  expect example().movements.all(movement => desk.screen.contains(" {movement.name} "))
}

test "a length is set, kept and shown with no stages" {
  var desk = Desk.new(first_junction())
  desk.expect_after("4e600\r", ["Lasts (s) 582 10 ", "0 to 582", "585 to 595"])
  desk.expect_after("3dd4", ["There's no cycle", "The set length is 600 s."])
  desk.expect_after("3a 4", ["█ 0 to 600", "stage 1 got 590 s spare."])
  expect Desk.new(Junction {}, "4e1\r").screen.contains("The set length is 1 s.")
  expect Desk.new(Junction {}, "3a4e60\r").screen.contains("stage 1 got 50 s spare.")
}

test "the cycle screen says that a set length is too short, until it's enough" {
  var desk = Desk.new(first_junction(), "4e20\r")
  desk.expect_after("4", [
    "The cycle is 28 s. The set length of 20 s is 8 s too short",
    "Lasts (s) 10 10 ",
  ])
  desk.expect_after("3e2\r4", [
    "The cycle is 20 s. The set length is 20 s, and stage 1 got 0 s spare.",
  ])
}

test "a set length that isn't whole seconds from 0 to 600 changes nothing" {
  typed = each("601", "-1", "60.5", "6e1", "sixty", "99999999999999999999")
  desk = Desk.new(first_junction(), "4e{typed}\r")
  expect desk.screen.contains("Set length (s) has to be whole seconds from 1 to")
  expect desk.state.plan.junction == first_junction()
}

test "with a set length, stage 1 isn't said to last only its time" {
  var desk = Desk.new(first_junction(), "4e60\r")
  desk.expect_after("3e15\r", ["Stage 1 lasts at least 15 s."])
  desk.expect_after("le20\r", ["Stage 2 lasts 20 s.", "Time (s) 15 20 "])
}
