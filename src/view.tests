import json
import ./desk { Desk }
import ./helpers {
  at, example, example_with, example_with_five_stages, example_with_short_stage, first_junction,
  first_junction_keys, row_of_crosswalks, staged_two_roads, stages_of, two_roads, with_long_names,
}
import ./junction { Junction, Stage }
import ./plan { Plan }
import ./project

test "the cycle screen has the length, the stages' starts, and each movement's bar and figures" {
  expect Desk.new(example(), "4").screen.lines()[1..18].join("\n") == """
    The cycle is 40 s.
              Stage 1 Stage 2
    Start (s)       0      19
    Time (s)       10      10
         1                  2
    ▸ C1 ██████████····························██ 38 to 10
      C2 ·················████████████··········· 17 to 29
      C3 ██████████····························██ 38 to 10
      C4 ·················████████████··········· 17 to 29
      C5 ██████████······························ 0 to 10
      C6 ···················██████████··········· 19 to 29
      B1 ██████████······························ 0 to 10
      B2 ██████████······························ 0 to 10
      P1 ···················██████████··········· 19 to 29
      P2 ██████████·························█████ 35 to 10
      P3 ···················██████████··········· 19 to 29
      P4 ██████████·························█████ 35 to 10
    """
}

test "the cycle screen says what each of the chosen movement's starts waited for" {
  short = example_with_short_stage()
  twice = example_with_five_stages()
  (drawn, row, sentence) = each(
    (example(), 0, "38 to 10: C1 waited for the 9 s from P1."),
    (example(), 4, "0 to 10: C5 waited for B2, to which it yields."),
    (short, 9, "10 to 12: P2 waited for the end of stage 1."),
    (short, 6, "21 to 31: B1 waited for the 11 s from P1."),
    (short, 0, "C1 is in no stage, so it's never green."),
    (twice, 0, "0 to 10: C1 waited for the end of stage 5."),
    (twice, 0, "29 to 39: C1 waited for the 4 s from C2."),
  )

  expect Desk.new(drawn, "4" + "j".repeat(row)).screen.contains(sentence)
}

test "the cycle screen follows a stage's time, a stop line and an undo" {
  var desk = Desk.new(Junction {}, "{first_junction_keys}3a aj ")
  expect desk.state.plan.junction == first_junction()
  desk.expect_after("4", ["The cycle is 28 s.", "· 0 to 10 P1", "· 13 to 23"])
  desk.expect_after("3he30\r4", ["The cycle is 48 s.", "· 0 to 30 P1", "· 33 to 43"])
  desk.expect_after("1\tmHH\r4", ["The cycle is 48 s.", "· 34 to 44"])
  desk.expect_after("u", ["The cycle is 48 s.", "· 33 to 43"])
}

test "the cycle screen follows stages that are added and deleted, until there's no cycle" {
  var desk = Desk.new(first_junction())
  desk.expect_after("3ae2\r4", ["The cycle is 28 s.", "Start (s) 0 13 23 Time (s) 10 10 2 "])
  desk.expect_after("3e8\r4ll", ["The cycle is 31 s."])
  desk.expect_after("3dd4", [
    "The cycle is 10 s.",
    "█ 0 to 10 P1",
    "· in no stage",
    "In no stage: P1",
    "C1 is always green.",
  ])
  desk.expect_after("3d4", ["There's no cycle", "In no stage: C1, P1"])
  expect Desk.new(Junction {}, "3a4jl").screen.contains("The cycle is 10 s.")
}

test "the cycle screen follows a stage that's moved" {
  drawn = example_with_short_stage()
  var desk = Desk.new(drawn)
  desk.expect_after("3>>>4", [
    "The cycle is 34 s.",
    "Start (s) 0 2 15 Time (s) 2 10 10 ",
    "25 to 2 P3",
    "2 to 12 B2",
    "15 to 25 P2",
  ])
  desk.expect_after("uu", ["Start (s) 0 10 21 "])
  expect desk.state.plan.junction == drawn
}

test "e on the cycle screen sets the length, which is undone and redone like any edit" {
  var desk = Desk.new(first_junction(), "4")
  expect desk.screen.replace("\u{a0}", " ").contains("e set the length")
    and desk.screen.contains("quit")
  desk.expect_after("e60\r", [
    "Set the length to 60 s.",
    "The cycle is 60 s.",
    "0 to 42",
    "45 to 55",
  ])
  expect desk.state.plan.junction == Junction { ..first_junction(), set_length: 60 }
  desk.expect_after("3", ["Time (s) 10 10 "])

  // With nothing typed, it isn't an edit.
  desk.expect_after("4e\ru", ["The cycle is 28 s."])
  desk.expect_after("r", ["The cycle is 60 s."])
  desk.expect_after("e0\r", ["No length is set.", "The cycle is 28 s."])
  expect desk.state.plan.junction == first_junction()
}

test "the cycle screen gives the set length, the spare seconds and how long each stage lasts" {
  desk = Desk.new(example(), "4e60\rjjjj")
  expect desk.screen.lines()[1..7].join("\n") == """
    The cycle is 60 s.
    The set length is 60 s, and stage 1 got 20 s spare.
              Stage 1 Stage 2
    Start (s)       0      39
    Time (s)       10      10
    Lasts (s)      30      10
    """
  expect desk.screen.contains("0 to 30: C5 waited for B2, to which it yields.")
  expect example().movements.all(movement => desk.screen.contains(" {movement.name} "))
}

test "a length is set, kept and shown with no stages" {
  var desk = Desk.new(first_junction())
  desk.expect_after("4e600\r", ["Lasts (s) 582 10 ", "0 to 582", "585 to 595"])
  desk.expect_after("3dd4", ["There's no cycle", "The set length is 600 s."])
  desk.expect_after("3a 4", ["█ 0 to 600", "stage 1 got 590 s spare."])
  expect Desk.new(Junction {}, "4e1\r").screen.contains("The set length is 1 s.")
  expect Desk.new(Junction {}, "3a4e60\r").screen.contains("stage 1 got 50 s spare.")
}

test "the cycle screen says that a set length is too short, until it's enough" {
  var desk = Desk.new(first_junction(), "4e20\r")
  desk.expect_after("4", [
    "The cycle is 28 s. The set length of 20 s is 8 s too short",
    "Lasts (s) 10 10 ",
  ])
  desk.expect_after("3e2\r4", [
    "The cycle is 20 s. The set length is 20 s, and stage 1 got 0 s spare.",
  ])
}

test "a set length that isn't whole seconds from 0 to 600 changes nothing" {
  typed = each("601", "-1", "60.5", "6e1", "sixty", "99999999999999999999")
  desk = Desk.new(first_junction(), "4e{typed}\r")
  expect desk.screen.contains("Set length (s) has to be whole seconds from 1 to")
  expect desk.state.plan.junction == first_junction()
}

test "with a set length, stage 1 isn't said to last only its time" {
  var desk = Desk.new(first_junction(), "4e60\r")
  desk.expect_after("3e15\r", ["Stage 1 lasts at least 15 s."])
  desk.expect_after("le20\r", ["Stage 2 lasts 20 s.", "Time (s) 15 20 "])
}

test "a green or a red that's shorter than a column still shows in its bar" {
  var desk = Desk.new(example_with([("C1", 300), ("C3", 1), ("C1", 300)]))
  desk.expect_after("4", ["█▒", "▒█", "·▒", "▒·"])
}

test "the arrows reach every figure, with many movements, stages and seconds, and long names" {
  var drawn = Junction { ..row_of_crosswalks(30), set_length: each(0, 600) }
  (is_slow, extra) = (each(false, true), each("", "東".repeat(60)))
  for edit movement in drawn.movements {
    movement.name = movement.name + extra
    if is_slow {
      (movement.timing.clearing_speed, movement.points[1].y) = (0.01, 10_000)
    }
  }

  // The first is green in every other stage, and the last twelve in none.
  for i in 0..18 {
    for member in [0, max(i, 1)] { drawn.stages.push(Stage.new([drawn.movements[member].name])) }
  }

  var desk = Desk.new(drawn, "4")
  desk.state.save_problem = "Not saved: the disk is full"
  timed = Plan.of(drawn).cycle else panic("it has stages")
  for row in 0..30 {
    var seen = "", beside_bar = ""
    for _ in 0..if row < 2 { 36 } else { 1 } {
      seen.add(desk.words())
      lines = desk.screen.lines()
      beside_bar.add(
        lines.first_where(line => line.starts_with("▸ P{row + 1}"))
          else panic("the chosen row is shown")
      )
      desk.press(if row == 0 { "\x1b[C" } else { "\x1b[D" })
    }

    for green in timed.greens_of(row) {
      expect beside_bar.contains(" {green.start} to {green.end}")
      expect seen.contains("Green from {green.start} to {green.end}: P{row + 1}")
      if green.waited is some(:pause(ending, seconds)) {
        expect seen.contains("waited for the {seconds} s from P{ending + 1}")
      }
    }

    expect beside_bar.contains("in no stage") == (row >= 18)
    desk.press("\x1b[B")
  }

  for stage, start in timed.times.starts {
    lines = desk.screen.lines()
    top = if drawn.has_set_length() { 4 } else { 3 }
    expect lines[top].words().has("{stage + 1}") and lines[top + 1].words().has("{start}")
    desk.press("\x1b[C")
  }
}

test "one long name doesn't hide the table, the working or the stages" {
  var drawn = staged_two_roads()
  drawn.rename("C1", "Bahnhofstrasse_West_geradeaus_und_rechts")
  var desk = Desk.new(drawn)
  (keys, figure) = each(("2l", "y6"), ("2", "5.75"), ("3", "●"))
  desk.press(keys)
  expect desk.screen.replace("● in", "").contains(figure)
}

test "the question about all four files can be read on every screen, however crowded" {
  var crowded = Junction { ..two_roads(), stages: [Stage.new()] }
  crowded.rename("P1", "w".repeat(2000))
  var drawn = each(example(), with_long_names([100, 100, 100], true), crowded)
  drawn.set_length = each(0, 5)
  var desk = Desk.new(drawn, each("\x1b[Z", "2", "3", "4"))
  desk.state.notice = :asks_to_replace(copy exports.ExportFile.all[..])
  desk.expect_after("", [
    "Press o again to replace review.html, pauses.csv, drawing.svg and cycle.csv.",
    "quit",
  ])
}

test "every hint and all of the help fit an 80 by 24 screen" {
  var desk = Desk.new(two_roads())
  expect desk.screen.contains("quit")
  desk.press("?")
  expect help.all(((_, action)) => desk.screen.contains(action))
  desk.press("q")
  expect not desk.screen.contains("Keys") and not desk.session.has_quit()
}

test "every screen can be drawn at any size" (columns: u8, rows: u8) {
  var desk = Desk.new(two_roads(), size: (columns % 120, rows % 40))
  for keys in ["\t", "m", "\x1b", "e", "\x1b", "?", "?2", "4", "3a", "4", "3 4", "e60\r", "e1\r"] {
    desk.press(keys)
  }

  expect desk.state.plan.junction.stages.size == 1
}

// Whole gestures, since single keys at random would seldom finish one.
const gestures = [
  "\t", "\x1b[Z", "n", "h", "j", "k", "l", "H", "J", "K", "L", "\r", " ", "\x7f", "\x1b", "+", "-",
  "f", "m", "i", "x", "d", "u", "r", "s", "w", "c", "b", "\tmH\r", "\x1b[ZmH\r", "\x1b[Z\rK\r",
  "wL K\r", "\tkkcL K\r", "\x1b[Ze\t30\r", "eC2\r", "eX\r", "1", "2", "3", "y", "a", "2y1", "2ly1",
  "3j 1", "3k 1", "3e2\r", "3>", "3<", "4", "4e60\r", "4e5\r", "4e0\r",
]

test "whatever is pressed, the table is fresh, the stages are safe and undo goes all the way back" (
  choices: List<u8>,
) {
  var start = Junction { ..two_roads(), stages: stages_of([["C2", "P1"], ["C1", "P1"]]) }
  start.toggle_yield("C1", "P1")
  var desk = Desk.new(start, size: (60, 16))
  for choice in choices.first_items(40) {
    desk.press(gestures[choice % gestures.size])
    shown = desk.state.shown()
    drawn = shown.junction
    expect shown.conflicts == Plan.of(drawn).conflicts
    for i, one in drawn.movements {
      for j, other in drawn.movements {
        expect (shown.seconds(i, j) is none) == (shown.seconds(j, i) is none)
        if shown.seconds(i, j) is none { continue }
        if drawn.stages.any(
          stage => stage.members.has(one.name) and stage.members.has(other.name)
        ) {
          expect drawn.yields_to(one.name, other.name) != drawn.yields_to(other.name, one.name)
        }
      }
    }

    expect json.decode<Junction>(project.encode(drawn)) == drawn
  }

  for keys in ["\x1b", "\x1b", "u".repeat(min(choices.size, 40) * 2)] { desk.press(keys) }
  expect desk.state.plan.junction == start
}

fn pauses_by_length(shown: Plan) -> Map<(Int, Int), Int?> {
  var pauses = Map<(Int, Int), Int?>()
  for row in 0..shown.routes.size {
    for column in 0..shown.routes.size {
      pauses[lengths_at(shown, row, column)] = shown.seconds(row, column)
    }
  }

  pauses
}

fn lengths_at(shown: Plan, row: Size, column: Size) -> (Int, Int) {
  (shown.routes[row].timing.length.units, shown.routes[column].timing.length.units)
}

// Each makes one edit at most.
const edits = [
  "\t", "\x1b[Z", "d", "u", "r", "mH\r\x1b", "mk\r\x1b", "e\t\t3\r\x1b", "eX\r\x1b",
  "eY\t\t2\r\x1b", "eZ\t30\r\x1b", "eC1\t\t\t1\r\x1b",
]

test "after any edit, undo or redo, just the pauses that it changed are listed" (
  choices: List<u8>,
) {
  // A movement is known here by the length of its users, which none of the edits changes.
  var start = two_roads()
  start.movements[1].timing.length = 7
  var desk = Desk.new(start, size: (60, 16))
  for choice in choices.first_items(20) {
    if desk.state.selected is none { desk.press("\x1b[Z") }
    earlier = desk.state.plan
    desk.press(edits[choice % edits.size])
    shown = desk.state.shown()
    if shown.junction == earlier.junction { continue }

    before = pauses_by_length(earlier.value)
    expected = pauses_by_length(shown).filter_map((pair, seconds) => {
      was = try before.get(pair)
      if was == seconds { none } else { (pair, was) }
    })

    listed = desk.state.changes()
    expect listed.map(change => (lengths_at(shown, change.ending, change.starting), change.before))
      == expected
  }
}

// Each makes one edit at most. Most of them part a pair, or bring one together.
const marking_edits = [
  "\x1b[Z", "u", "r", "d", "x", "mK\r", "mJ\r", "mH\r", "mL\r", "\rK\r",
  "\rJ\r", "iJJ\r", "eX\t30\r", "eY\t1\r", "2y1", "2ly1", "2hy1", "2jy1", "2ky1",
]

// The marks of a plan, by their movements' lengths, and whether each one's pair overlaps.
fn marks_by_length(shown: Plan) -> Map<(Int, Int), Bool> {
  Map.of(shown.junction.yields, mark => {
    row = shown.junction.find_movement(mark.movement) else panic("it's a movement")
    column = shown.junction.find_movement(mark.to) else panic("it's a movement")
    (lengths_at(shown, row, column), shown.seconds(row, column) is not none)
  })
}

fn Desk.expect_whole_table(self) {
  shown = @state.shown()
  for row, one in shown.junction.movements {
    var cells: List<Text> = [one.name]
    for column, other in shown.junction.movements {
      if row == column { continue }
      mark = if shown.junction.yields_to(one.name, other.name) { "y" } else { "" }
      cells.push(
        if shown.seconds(row, column) is some(seconds) { "{mark}{seconds}" } else { "{mark}·" }
      )
    }

    expect @words().contains("{cells.join(" ")} ")
  }
}

test "after any edit, undo or redo, every mark is shown, and named if it has come to apply" (
  choices: List<u8>,
) {
  // P1 starts clear of both cars. A movement is known by the length of its users.
  var start = staged_two_roads()
  start.toggle_yield("P1", "C2")
  start.movements[1].timing.length = 7
  start.movements[2].points = [at(12, 7), at(12, 19)]
  var desk = Desk.new(start)
  for choice in choices.first_items(20) {
    if desk.state.selected is none { desk.press("\x1b[Z") }
    earlier = desk.state.plan
    desk.press("1" + marking_edits[choice % marking_edits.size])
    shown = desk.state.plan
    if shown.junction != earlier.junction {
      before = marks_by_length(earlier.value)
      for i, one in shown.junction.movements {
        for j, other in shown.junction.movements {
          pair = lengths_at(shown.value, i, j)
          is_back = before.get(pair) == false and marks_by_length(shown.value).get(pair) == true
          expect desk.words().contains("earlier mark for {one.name} to yield to {other.name} ")
            == is_back
        }
      }
    }

    if shown.routes.size < 2 { return }
    desk.press("\x1b")
    for keys in ["2", "1"] {
      desk.press(keys)
      desk.expect_whole_table()
    }
  }
}
