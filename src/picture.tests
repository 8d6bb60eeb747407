import ./desk { Desk }
import ./helpers { at, two_roads }
import ./junction { Junction, Movement }

// The rows that have dots, without the margin that they share.
fn Desk.picture(self) -> Text {
  rows = @screen.lines()
    .map(row => row.cut_text("│").0.cut_text("╰").0.trim_end())
    .filter(row => row.chars.any(char => char is '⠁'..='⣿'))
  margin = rows.map(row => row.size - row.trim_start().size).min() else 0
  rows.map(row => row[margin..]).join("\n")
}

test "the whole junction is shown at the start, and again after f" {
  for keys in ["", "+++LLLLf"] {
    screen = Desk.new(two_roads(), keys).screen
    expect ["S1", "S2", "C1", "C2", "P1", "→", "↑"].all(label => screen.contains(label))
  }
}

test "a path is drawn at its full width, and an overlap is dotted" {
  drawn = Junction {
    movements: [
      Movement.new("P1", :pedestrian, none, [at(-9, 0), at(9, 0)]),
      Movement.new("P2", :pedestrian, none, [at(5, -6), at(5, 6)]),
    ],
  }

  // The marks beside P1 are the cursor's cross.
  expect Desk.new(drawn, size: (72, 13)).picture() == """
                ⢰⠒⠒⠒⡆
                ⢸   ⡇
    ⢰⠒⠒⠒⠒⠒⠒⠒⠒⢒⠒⠒⢺⠖⠖⠖⡗⠒⡆
    ⢸       P1⠒ ⢸⠅⠅⠅⡇ ⡇
    ⠈⠉⠉⠉⠉⠉⠉⠉⠉⠉⠉⠉⢹P2⠉⡏⠉⠁
                ⢸   ⡇
                ⠈⠉⠉⠉⠁
    """
}

test "a path across the whole sheet can be drawn at any zoom" (zooms: u8) {
  long = Movement.new("P1", :pedestrian, none, [at(-10_000, -10_000), at(10_000, 10_000)])
  desk =
    Desk.new(Junction { movements: [Movement { ..long, width: 0.01 }] }, "+".repeat(zooms % 12))
  expect desk.picture().lines().size > 10
}
