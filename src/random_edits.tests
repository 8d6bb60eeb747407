// What has to hold after any run of keys, across all of the screens.
import json
import ./desk { Desk }
import ./helpers { at, staged_two_roads, stages_of, two_roads }
import ./junction { Junction }
import ./plan { Plan }
import ./project

// Whole gestures, since single keys at random would seldom finish one.
const gestures = [
  "\t", "\x1b[Z", "n", "h", "j", "k", "l", "H", "J", "K", "L", "\r", " ", "\x7f", "\x1b", "+", "-",
  "f", "m", "i", "x", "d", "u", "r", "s", "w", "c", "b", "\tmH\r", "\x1b[ZmH\r", "\x1b[Z\rK\r",
  "wL K\r", "\tkkcL K\r", "\x1b[Ze\t30\r", "eC2\r", "eX\r", "1", "2", "3", "y", "a", "2y1", "2ly1",
  "3j 1", "3k 1", "3e2\r", "3>", "3<", "4", "4e60\r", "4e5\r", "4e0\r",
]

// Each makes one edit at most.
const edits = [
  "\t", "\x1b[Z", "d", "u", "r", "mH\r\x1b", "mk\r\x1b", "e\t\t3\r\x1b", "eX\r\x1b",
  "eY\t\t2\r\x1b", "eZ\t30\r\x1b", "eC1\t\t\t1\r\x1b",
]

// Each makes one edit at most. Most of them part a pair, or bring one together.
const marking_edits = [
  "\x1b[Z", "u", "r", "d", "x", "mK\r", "mJ\r", "mH\r", "mL\r", "\rK\r",
  "\rJ\r", "iJJ\r", "eX\t30\r", "eY\t1\r", "2y1", "2ly1", "2hy1", "2jy1", "2ky1",
]

fn lengths_at(shown: Plan, row: Size, column: Size) -> (Int, Int) {
  (shown.routes[row].timing.length.units, shown.routes[column].timing.length.units)
}

fn pauses_by_length(shown: Plan) -> Map<(Int, Int), Int?> {
  var pauses = Map<(Int, Int), Int?>()
  for row in 0..shown.routes.size {
    for column in 0..shown.routes.size {
      pauses[lengths_at(shown, row, column)] = shown.seconds(row, column)
    }
  }

  pauses
}

// The marks of a plan, by their movements' lengths, and whether each one's pair overlaps.
fn marks_by_length(shown: Plan) -> Map<(Int, Int), Bool> {
  Map.of(shown.junction.yields, mark => {
    row = shown.junction.find_movement(mark.movement) else panic("it's a movement")
    column = shown.junction.find_movement(mark.to) else panic("it's a movement")
    (lengths_at(shown, row, column), shown.seconds(row, column) is not none)
  })
}

fn Desk.expect_whole_table(self) {
  shown = @state.shown()
  for row, one in shown.junction.movements {
    var cells: List<Text> = [one.name]
    for column, other in shown.junction.movements {
      if row == column { continue }
      mark = if shown.junction.yields_to(one.name, other.name) { "y" } else { "" }
      cells.push(
        if shown.seconds(row, column) is some(seconds) { "{mark}{seconds}" } else { "{mark}·" }
      )
    }

    expect @words().contains("{cells.join(" ")} ")
  }
}

test "whatever is pressed, the table is fresh, the stages are safe and undo goes all the way back" (
  choices: List<u8>,
) {
  var start = Junction { ..two_roads(), stages: stages_of([["C2", "P1"], ["C1", "P1"]]) }
  start.toggle_yield("C1", "P1")
  var desk = Desk.new(start, size: (60, 16))
  for choice in choices.first_items(40) {
    desk.press(gestures[choice % gestures.size])
    shown = desk.state.shown()
    drawn = shown.junction
    expect shown.conflicts == Plan.of(drawn).conflicts
    for i, one in drawn.movements {
      for j, other in drawn.movements {
        expect (shown.seconds(i, j) is none) == (shown.seconds(j, i) is none)
        if shown.seconds(i, j) is none { continue }
        if drawn.stages.any(
          stage => stage.members.has(one.name) and stage.members.has(other.name)
        ) {
          expect drawn.yields_to(one.name, other.name) != drawn.yields_to(other.name, one.name)
        }
      }
    }

    expect json.decode<Junction>(project.encode(drawn)) == drawn
  }

  for keys in ["\x1b", "\x1b", "u".repeat(min(choices.size, 40) * 2)] { desk.press(keys) }
  expect desk.state.plan.junction == start
}

test "after any edit, undo or redo, just the pauses that it changed are listed" (
  choices: List<u8>,
) {
  // A movement is known here by the length of its users, which none of the edits changes.
  var start = two_roads()
  start.movements[1].timing.length = 7
  var desk = Desk.new(start, size: (60, 16))
  for choice in choices.first_items(20) {
    if desk.state.selected is none { desk.press("\x1b[Z") }
    earlier = desk.state.plan
    desk.press(edits[choice % edits.size])
    shown = desk.state.shown()
    if shown.junction == earlier.junction { continue }

    before = pauses_by_length(earlier.value)
    expected = pauses_by_length(shown).filter_map((pair, seconds) => {
      was = try before.get(pair)
      if was == seconds { none } else { (pair, was) }
    })

    listed = desk.state.changes()
    expect listed.map(change => (lengths_at(shown, change.ending, change.starting), change.before))
      == expected
  }
}

test "after any edit, undo or redo, every mark is shown, and named if it has come to apply" (
  choices: List<u8>,
) {
  // P1 starts clear of both cars. A movement is known by the length of its users.
  var start = staged_two_roads()
  start.toggle_yield("P1", "C2")
  start.movements[1].timing.length = 7
  start.movements[2].points = [at(12, 7), at(12, 19)]
  var desk = Desk.new(start)
  for choice in choices.first_items(20) {
    if desk.state.selected is none { desk.press("\x1b[Z") }
    earlier = desk.state.plan
    desk.press("1" + marking_edits[choice % marking_edits.size])
    shown = desk.state.plan
    if shown.junction != earlier.junction {
      before = marks_by_length(earlier.value)
      for i, one in shown.junction.movements {
        for j, other in shown.junction.movements {
          pair = lengths_at(shown.value, i, j)
          is_back = before.get(pair) == false and marks_by_length(shown.value).get(pair) == true
          expect desk.words().contains("earlier mark for {one.name} to yield to {other.name} ")
            == is_back
        }
      }
    }

    if shown.routes.size < 2 { return }
    desk.press("\x1b")
    for keys in ["2", "1"] {
      desk.press(keys)
      desk.expect_whole_table()
    }
  }
}
