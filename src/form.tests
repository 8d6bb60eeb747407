import ./desk { Desk }
import ./helpers { at, stages_of, two_roads }

test "each typed figure goes to its own place, and the pauses follow" {
  desk = Desk.new(two_roads(), "\t\t\te\t3.5\t5\t13.89\t2\t12\r")
  changed = desk.state.plan.junction.movements[0]
  expect changed.name == "C1" and changed.width == 3.5
  expect changed.timing
    == Timing { clearing_speed: 5, arriving_speed: 13.89, overrun: 2, length: 12 }

  // 2 + (21.5 + 12) / 5 - 8.25 / 11.1 = 7.96
  expect desk.screen.contains("C1 to C2: 5 s → 8 s")
}

test "a figure that's out of range changes nothing" {
  typed = each("0", "-1", "100.01", "1.234", "fast", "1e9", "99999999999999999999")
  desk = Desk.new(two_roads(), "\t\t\teK1\t\t{typed}\r")
  expect desk.screen.contains("Clearing speed (m/s) has to be 0.01 to 100")
  expect desk.state.plan.junction == two_roads()
}

test "a new name keeps its paths, stages and marks, and can't be taken or be two words" {
  var drawn = Junction { ..two_roads(), stages: stages_of([["C1", "P1"]]) }
  drawn.toggle_yield("C1", "P1")
  found = Desk.new(drawn, "\teWest\r\t\teK1\r\t\teFußweg\r").state.plan.junction
  expect found.movements[0].stop_line == "West" and found.stages == stages_of([["K1", "Fußweg"]])
  expect found.yields_to("K1", "Fußweg")
  expect Desk.new(drawn, "\teC2\r").screen.contains("The name C2 is used twice.")
  expect Desk.new(drawn, "\tea b\r").screen.contains("Name has to be one word.")
}

test "g takes the cursor, and what it carries, to an exact place" {
  desk = Desk.new(two_roads(), "\tmg-23.47\r\r")
  expect desk.state.plan.junction.stop_lines[0].ends == [at(-23.47, -2), at(-23.47, 2)]
  expect Desk.new(two_roads(), "g\t10000.01\r").screen.contains("has to be -10000 to 10000")
  expect Desk.new(two_roads(), "\x1b[Zmg\t9999\r").screen.contains("That's the edge of the sheet.")
}
