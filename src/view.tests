import ./desk { Desk }
import ./helpers { example, staged_two_roads, two_roads, with_long_names }
import ./junction { Junction, Stage }
import ./project

test "one long name doesn't hide the table, the working or the stages" {
  var drawn = staged_two_roads()
  drawn.rename("C1", "Bahnhofstrasse_West_geradeaus_und_rechts")
  var desk = Desk.new(drawn)
  (keys, figure) = each(("2l", "y6"), ("2", "5.75"), ("3", "●"))
  desk.press(keys)
  expect desk.screen.replace("● in", "").contains(figure)
}

test "the question about all four files can be read on every screen, however crowded" {
  var crowded = Junction { ..two_roads(), stages: [Stage.new()] }
  crowded.rename("P1", "w".repeat(2000))
  var drawn = each(example(), with_long_names([100, 100, 100], true), crowded)
  drawn.set_length = each(0, 5)
  var desk = Desk.new(drawn, each("\x1b[Z", "2", "3", "4"))
  desk.state.notice = :asks_to_replace(copy project.ExportFile.all[..])
  desk.expect_after("", [
    "Press o again to replace review.html, pauses.csv, drawing.svg and cycle.csv.",
    "quit",
  ])
}

test "every hint and all of the help fit an 80 by 24 screen" {
  var desk = Desk.new(two_roads())
  expect desk.screen.contains("quit")
  desk.press("?")
  expect help.all(((_, action)) => desk.screen.contains(action))
  desk.press("q")
  expect not desk.screen.contains("Keys") and not desk.session.has_quit()
}

test "every screen can be drawn at any size" (columns: u8, rows: u8) {
  var desk = Desk.new(two_roads(), size: (columns % 120, rows % 40))
  for keys in ["\t", "m", "\x1b", "e", "\x1b", "?", "?2", "4", "3a", "4", "3 4", "e60\r", "e1\r"] {
    desk.press(keys)
  }

  expect desk.state.plan.junction.stages.size == 1
}
