// A table with a heading on each row and column, which scrolls to keep one cell in view.
import extra/tui { Frame, Run, Style }

pub data Cell { row: Size = 0, column: Size = 0 }

// Stops at the edges. With no rows or no columns, it's at 0.
pub fn Cell.moved(self, down: Int, right: Int, rows: Size, columns: Size) -> Cell {
  Cell {
    row: max(min(@row + down, rows - 1), 0),
    column: max(min(@column + right, columns - 1), 0),
  }
}

pub type Grid {
  row_names: List<Text>,
  column_names: List<Text>,
  cells: List<List<Run>>,
  // Whether the last row stays in view while the others scroll.
  has_footer: Bool,
  heading_width: Size,
  // With the gap before it. All columns are as wide as the widest, so no number is ever cut.
  cell_width: Size,
  // The same, if the columns' names are left out.
  least_cell_width: Size,
}

pub fn Grid.new(
  take row_names: List<Text>,
  take column_names: List<Text>,
  has_footer: Bool = false,
  cell: fn(Size, Size) -> Run,
) -> Grid {
  cells = List.filled_by(
    row_names.size,
    row => List.filled_by(column_names.size, column => cell(row, column)),
  )
  widest_cell = widest(cells.flat_map(row => row.map(run => run.text)))
  Grid {
    heading_width: widest(row_names),
    cell_width: max(widest(column_names), widest_cell) + 1,
    least_cell_width: widest_cell + 1,
    row_names,
    column_names,
    cells,
    has_footer,
  }
}

pub fn widest(texts: [Text]) -> Size { texts.map(text => tui.display_width(text)).max() else 0 }

pub fn Grid.width(self) -> Size { @heading_width + @cell_width * @column_names.size }

pub fn Grid.height(self) -> Size { @row_names.size + 1 }

// The first and the end of as many items as there's room for, with `chosen` near the middle.
pub fn window(count: Size, room: Int, chosen: Size) -> (Size, Size) {
  shown = min(max(room, 0), count)
  first = (chosen - shown / 2).clamp(0, count - shown)
  (first, first + shown)
}

// The widths of the headings and of a column. Names give way if there isn't room for one column.
fn Grid.widths_within(self, room: Int) -> (Size, Size) {
  share = max(room - @heading_width, room / 2)
  cell_width = max(min(@cell_width, share), @least_cell_width)
  (min(@heading_width, max(room - cell_width, 0)), cell_width)
}

pub fn Grid.draw(self, edit frame: Frame, cursor: Cell?) {
  // Where there isn't room for everything, the last row or column says that there's more.
  row_room = if @height() <= frame.rows { @row_names.size } else { frame.rows - 2 }
  room = frame.columns - if @width() <= frame.columns { 0 } else { 2 }
  (heading_width, cell_width) = @widths_within(room)
  column_room = (room - heading_width) / cell_width
  footers = if @has_footer { 1 } else { 0 }
  row_count = @row_names.size - footers
  (top, bottom) = window(row_count, row_room - footers, cursor?.row else 0)
  (left, right) = window(@column_names.size, column_room, cursor?.column else 0)

  for column in left..right {
    style = Style { bold: true, underline: column == cursor?.column }
    x = heading_width + (column - left) * cell_width
    put_cell(edit frame, x, 0, cell_width, Run { text: @column_names[column], style })
  }

  for line in 0..bottom - top + footers {
    row = if top + line < bottom { top + line } else { row_count }
    frame.put(0, line + 1, tui.truncate(@row_names[row], heading_width), Style {
      bold: true,
      underline: row == cursor?.row,
    })

    for column in left..right {
      run = @cells[row][column]
      style = Style { ..run.style, reverse: cursor == Cell { row, column } }
      x = heading_width + (column - left) * cell_width
      put_cell(edit frame, x, line + 1, cell_width, Run { ..run, style })
    }
  }

  dim = Style { dim: true }
  if left > 0 { frame.put(0, 0, "‹", dim) }
  if right < @column_names.size { frame.put(frame.columns - 1, 0, "›", dim) }
  if bottom - top < row_count {
    frame.put(0, frame.rows - 1, "rows {top + 1} to {bottom} of {row_count}", dim)
  }
}

// `x` and `width` include the gap before the cell.
fn put_cell(edit frame: Frame, x: Int, y: Int, width: Size, run: Run) {
  text = tui.truncate(run.text, width - 1)
  frame.put(x + 1, y, " ".repeat(width - 1 - tui.display_width(text)) + text, run.style)
}

fn drawn(size: (Int, Int), cursor: Cell?) -> List<Text> {
  names = List.filled_by(9, i => "n{i}")
  var frame = Frame.new(size)
  Grid.new(names, names, (row, column) => Run { text: "{row * column}" }).draw(edit frame, cursor)
  frame.text().lines().map(line => copy line)
}

test "a grid that's too large scrolls to the cursor, and says that there's more" {
  expect drawn((14, 4), Cell { row: 8, column: 4 })
    == ["‹  n3 n4 n5  ›", "n7 21 28 35", "n8 24 32 40", "rows 8 to 9 of"]
}
