fn drawn(size: (Int, Int), cursor: Cell?) -> List<Text> {
  names = List.filled_by(9, i => "n{i}")
  var frame = Frame.new(size)
  Grid.new(names, names, (row, column) => Run { text: "{row * column}" }).draw(edit frame, cursor)
  frame.text().lines().map(line => copy line)
}

test "a grid that's too large scrolls to the cursor, and says that there's more" {
  expect drawn((14, 4), Cell { row: 8, column: 4 })
    == ["‹  n3 n4 n5  ›", "n7 21 28 35", "n8 24 32 40", "rows 8 to 9 of"]
}
