import ./desk { Desk, with_marked_pair_apart }
import ./helpers {
  Columns, Letters, at, distant_two_roads, staged_two_roads, stages_of, two_roads, with_long_names,
}
import ./junction { Junction, Movement }
import ./review
import ./space

test "the screen tells a pause of 0 from no conflict, and shows all of a long one" {
  expect Desk.new(two_roads(), "\tmg-1000\r\r").screen.contains("C2 to C1: 4 s → 0 s")
  screen = Desk.new(distant_two_roads(), "2").screen
  expect screen.contains("C1     103 104") and screen.contains("C2   0       ·")
}

test "the table stays beside the drawing for twelve movements on 80 columns, and scrolls for more" {
  var drawn = Junction {}
  for i in 0..40 {
    x = space.Metres(i)
    drawn.movements.push(Movement.new("{Char(u8('a' + i / 10))}{i % 10}", :pedestrian, none, [
      at(x, 0),
      at(x, 9),
    ]))
    expect Desk.new(drawn).screen.contains("too large") == (i >= 12)
  }

  var desk = Desk.new(drawn, "2" + "jl".repeat(39) + "h")
  expect desk.screen.contains("to 40 of 40") and desk.screen.contains("d9 clears in")
}

test "the pauses screen shows the working for a pair, and its worst point" {
  screen = Desk.new(two_roads(), "2").screen
  expect screen.contains("C1 clears in 3.00 s + (21.500 m + 6.00 m) / 10.00 m/s = 5.75 s")
  expect screen.contains("C2 arrives in 8.500 m / 11.10 m/s = 0.77 s")
  expect screen.contains("needs 4.99 s, so the pause is 5 s.") and screen.contains("✕")
  expect Desk.new(two_roads(), "2jjjj").screen.contains("P1 and C2 don't overlap.")
  expect Desk.new(Junction {}, "2y").screen.contains("Draw two movements")
}

test "the working takes each speed from the right movement" {
  screen = Desk.new(staged_two_roads(), "2jjh").screen
  expect screen.contains("P1 clears in 0.00 s + (10.500 m + 0.00 m) / 1.20 m/s = 8.75 s")
  expect screen.contains("C1 arrives in 30.000 m / 11.10 m/s = 2.70 s")
  expect screen.contains("so the pause is 7 s.") and screen.contains("C1 yields to P1, so they may")
}

test "whatever the names, the chosen pause and all of its working are shown" (
  extra: [Letters; 3],
  is_wide: Bool,
  columns: Columns,
) {
  var desk = Desk.new(with_long_names(extra, is_wide), "2l", size: (columns, 24))
  for part in [
    " y6 ",
    "clears in 3.00 s + (34.000 m + 6.00 m) / 10.00 m/s = 7.00 s",
    "arrives in 1.500 m / 1.50 m/s = 1.00 s",
    "so the pause is 6 s.",
    "so they may share a stage.",
  ] {
    expect desk.words().contains(part)
  }
}

test "a conflict that an edit makes or ends is listed beside the drawing" {
  var desk = Desk.new(two_roads(), "\x1b[ZmH\r")
  expect desk.screen.contains("C2 to P1: none → 6 s")
    and desk.screen.contains("P1 to C2: none → 10 s")
  desk.press("u")
  expect desk.screen.contains("C2 to P1: 6 s → none")
}

test "deleting a movement doesn't list the pauses between the others as changed" {
  expect Desk.new(two_roads(), "\t\t\td").state.changes().is_empty()
  expect Desk.new(two_roads(), "\t\t\tdu").state.changes().is_empty()
}

test "an edit that also renames a movement lists the pauses that it changed" {
  var desk = Desk.new(two_roads(), "\t\t\teK1\t\t2\r")
  expect desk.screen.contains("K1 to C2: 5 s → 16 s")
  desk.press("u")
  expect desk.screen.contains("C1 to C2: 16 s → 5 s")
}

test "the new pauses are shown while a stop line is carried, when names are longer" {
  var drawn = two_roads()
  for (from, to) in [("C1", "WestAhead"), ("C2", "SouthAhead"), ("P1", "EastWalk")] {
    drawn.rename(from, to)
  }

  var desk = Desk.new(drawn, "\tmHh")
  expect desk.screen.contains("5 s → 7 s") and desk.screen.contains("6 s → 8 s")
}

test "whatever the names, a change is shown whole beside the drawing" (
  extra: [Letters; 3],
  is_wide: Bool,
  columns: Columns,
) {
  var desk = Desk.new(with_long_names(extra, is_wide), "\tmg-1000\r", size: (columns, 24))
  for change in ["5 s → 103 s", "6 s → 104 s", "4 s → 0 s", "7 s → 0 s"] {
    expect desk.screen.contains(change)
  }
}

test "y marks a row to yield to a column, if they conflict" {
  var desk = Desk.new(two_roads(), "2ly")
  expect desk.screen.contains("C1     5 y6")
    and desk.screen.contains("C1 yields to P1, so they may")
  desk.press("jy")
  expect desk.screen.contains("There's no conflict here")
    and desk.state.plan.junction.yields.size == 1
}

test "taking a mark away parts the two movements that relied on it" {
  var drawn = Junction { ..two_roads(), stages: stages_of([["C1", "P1"]]) }
  drawn.toggle_yield("C1", "P1")
  expect Desk.new(drawn, "2ly").screen.contains("P1 is out of stage 1")
}

test "a mark stays when its two movements move apart, and can still be taken away" {
  var desk = Desk.new(staged_two_roads(), "\x1b[ZmK\r")
  expect desk.state.plan.seconds(0, 2) is none and desk.state.plan.junction.yields_to("C1", "P1")
  desk.press("2ly")
  expect desk.state.plan.junction.yields.is_empty()
}

test "a mark whose pair is apart is shown in every table but the spreadsheet" {
  var desk = with_marked_pair_apart()
  expect desk.screen.contains("C1    y·") and desk.screen.contains("P1  ·")
  for keys in ["2", "jh"] {
    desk.press(keys)
    expect desk.screen.contains("C1    y·") and desk.screen.contains("P1  ·")
    expect desk.screen.contains("C1 is marked to yield to P1")
  }

  page = review.page(desk.state.shown()).text()
  expect page.contains("<th>C1</th><td></td><td>y</td>")
    and page.contains("<th>P1</th><td></td><td></td>")
  expect review.pauses_csv(desk.state.shown()).lines()[1..] == ["C1,,", "P1,,"]
}

test "a mark that's removed while its pair is apart doesn't come back" {
  var desk = with_marked_pair_apart()
  desk.press("2y")
  expect desk.screen.contains("C1     ·")
  desk.press("y")
  expect desk.screen.contains("There's no conflict here")
  desk.press("1mHH\r")
  expect desk.screen.contains("C1     3") and desk.screen.contains("P1  5")
  expect desk.screen.contains("P1 is out of stage 1: it conflicts with C1, and neither yields.")
  expect desk.state.plan.junction.stages == stages_of([["C1"]])
    and not desk.screen.contains("earlier mark")
}
