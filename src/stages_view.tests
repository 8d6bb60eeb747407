import ./desk { Desk }
import ./helpers {
  Columns, Letters, at, row_of_crosswalks, staged_two_roads, stages_of, two_roads, with_long_names,
}
import ./junction { Junction, Movement, Stage }
import ./review
import ./space

type Count = Int where 0 <= it <= 40

// Each conflicts only with its neighbours.
fn station_road(count: Size) -> Junction {
  Junction {
    movements: List.filled_by(count, i => {
      (name, x) = ("StationRoad-north-cross-{(i + 1).zero_pad(2)}", space.Metres(2 * (i + 1)))
      Movement { ..Movement.new(name, :pedestrian, none, [at(x, 0), at(x, 9)]), width: 3 }
    }),
  }
}

// Those in no stage have to be named or counted too, within two lines.
fn Desk.expect_chosen_rows(self) {
  (cell, lines) = (@state.stage_cell, @screen.lines())
  rows = lines.map(line => line.split_text("│").list()).filter(parts => parts.size == 5)
  expect rows.any(parts => parts[1].starts_with("M{cell.row}_"))
  expect rows.any(parts => parts[3].starts_with("{cell.column + 1}".pad_start(2)))

  left_out = @state.plan.junction.in_no_stage()
  top = lines.find_where(line => line.starts_with("In no stage:"))
    else panic("the first movement is in none")
  listed = lines[top..top + 2].join(" ")
  words = listed.words().list()
  more = if words.find("more") is some(place) {
    words[place - 1].to_int() else panic("it's a count")
  } else {
    0
  }

  expect more < left_out.size
  for i, name in left_out[..left_out.size - more] { expect listed.contains(" {name.cut('_').0}_") }
}

test "the stages screen shows who may join each stage, and the pause from each to each other" {
  rows = Desk.new(staged_two_roads(), "3").screen
    .lines()[2..7]
    .map(row => row.split_text("│").map(part => part.trim_end()).join("│"))
  expect rows == [
    "│          1  2  3  4││    1  2  3  4│",
    "│C1        ●  ✕  ●  ·││ 1     6  0  0│",
    "│C2        ✕  ●  ✕  ·││ 2  7     4  0│",
    "│P1        ·  ●  ●  ·││ 3  0  5     0│",
    "│Time (s) 10 10 10 10││ 4  0  0  0│",
  ]
}

test "the stages screen works with nothing drawn" {
  expect Desk.new(Junction {}, "3 eda ddau").screen.contains("Press a to add one.")
}

test "a movement can't join a stage that it conflicts with, until one yields" {
  var desk = Desk.new(two_roads(), "3a jj ")
  expect desk.screen.contains("P1 conflicts with C1.")
    and desk.screen.contains("In no stage: C2, P1")
  expect desk.state.plan.junction.stages == stages_of([["C1"]])
  desk.press("2ly3 ak ")
  expect desk.state.plan.junction.stages == stages_of([["C1", "P1"], ["C2"]])
  expect desk.screen.contains("│ 1     5") and not desk.screen.contains("In no stage")
  desk.press(" hd")
  expect desk.state.plan.junction.stages == stages_of([[]])
}

test "e edits the chosen stage's time, and that can be undone" {
  var desk = Desk.new(staged_two_roads(), "3le300\rle1\r")
  expect desk.words().contains("Time (s) 10 300 1 10")
    and desk.screen.contains("Stage 3 lasts 1 s.")

  // With nothing typed, it isn't an edit.
  desk.press("e\ruu")
  expect desk.state.plan.junction == staged_two_roads()
}

test "a stage's time that isn't whole seconds from 1 to 300 changes nothing" {
  typed = each("0", "301", "2.5", "-1", "1e2", "ten", "99999999999999999999")
  desk = Desk.new(staged_two_roads(), "3e{typed}\r")
  expect desk.screen.contains("Time (s) has to be whole seconds from 1 to 300.")
  expect desk.state.plan.junction == staged_two_roads()
}

test "< and > move the chosen stage with its time, and do nothing past either end" {
  var desk = Desk.new(staged_two_roads(), "3e7\r<")
  before = copy desk.state.plan.junction.stages
  expect before[0].seconds == 7
  desk.press(">>>>")
  expect desk.state.plan.junction.stages == [before[1], before[2], before[3], before[0]]
  desk.press("<")
  expect desk.state.plan.junction.stages == [before[1], before[2], before[0], before[3]]
  expect desk.state.stage_cell.column == 2 and desk.screen.contains("Stage 4 is now stage 3.")
  desk.press("uuuu")
  expect desk.state.plan.junction.stages == before
  desk.press("u")
  expect desk.state.plan.junction == staged_two_roads()
}

test "the stages' times stay in view while the movements scroll" {
  var desk = Desk.new(row_of_crosswalks(40), "3ae45\r")
  for keys in ["", "j".repeat(20), "j".repeat(20)] {
    desk.press(keys)
    expect desk.screen.contains("Time (s) 45") and desk.screen.contains(" of 40")
  }

  expect desk.screen.contains("│P40 ")
}

test "whatever the names, the chosen stage shows who's in it and who can't be" (
  extra: [Letters; 3],
  is_wide: Bool,
  columns: Columns,
) {
  var desk = Desk.new(with_long_names(extra, is_wide), "3", size: (columns, 24))
  rows = desk.screen.lines()[3..6]
  expect rows[0].contains("●") and rows[1].contains("✕") and rows[2].contains("·")
}

test "36 long names in no stage take two lines, and leave both tables in view" {
  var desk = Desk.new(station_road(36), "3a aj ")
  expect desk.words().contains("│ 1 8 │") and desk.words().contains("│ 2 8 │")
  expect desk.screen.lines()[19..22] == [
    "In no stage: StationRoad-north-cross-03, StationRoad-north-cross-04,",
    "StationRoad-north-cross-05, StationRoad-north-cross-06 and 30 more",
    "StationRoad-north-cross-02 is in stage 2.",
  ]

  page = review.page(desk.state.shown()).text()
  listed = page.cut_text("In no stage: ").1 else panic("it has the list")
  expect listed.cut('<').0.count("StationRoad") == 34
  for movement in station_road(36).movements[1..] {
    expect desk.screen.contains("│{movement.name}")
    desk.press("j")
  }
}

test "whatever is in no stage, and whatever Space says, both tables show their chosen row" (
  names: List<Letters>,
  members: Count,
  stages: Count,
  is_wide: Bool,
  keys: List<u8>,
) {
  // The first crosses all of the others, and some of those are in every stage.
  var drawn = Junction {}
  for i in 0..=max(members, names.size % 41) {
    extra = if names.is_empty() { 24 } else { names[i % names.size] }
    (name, x) = ("M{i}_" + (if is_wide { "東" } else { "w" }).repeat(extra), space.Metres(5 * i))
    points = if i == 0 { [at(0, 5), at(300, 5)] } else { [at(x, 0), at(x, 9)] }
    drawn.movements.push(Movement.new(name, :pedestrian, none, points))
  }

  drawn.stages = List.filled(
    stages / 2 + 1,
    Stage.new(drawn.movements[1..=members].map(movement => movement.name)),
  )
  var desk = Desk.new(drawn, "3")
  desk.state.save_problem = "Not saved: the disk is full"
  moves = keys.first_items(4).map(key => ["j", "jjjjjjjjj", "l", "llllllllllll"][key % 4])
  for pressed in [if members > 0 { " " } else { "" }] + moves {
    desk.press(pressed)
    desk.expect_chosen_rows()
  }
}
