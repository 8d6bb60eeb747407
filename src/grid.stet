// A table with a heading on each row and column, which scrolls to keep one cell in view.
import extra/tui { Frame, Run, Style }

const dim = Style { dim: true }

pub data Cell { row: Size = 0, column: Size = 0 }

// Stops at the edges. With no rows or no columns, it's at 0.
pub fn Cell.moved(self, down: Int, right: Int, rows: Size, columns: Size) -> Cell {
  Cell {
    row: max(min(@row + down, rows - 1), 0),
    column: max(min(@column + right, columns - 1), 0),
  }
}

pub type Grid {
  row_names: List<Text>,
  column_names: List<Text>,
  cells: List<List<Run>>,
  // Whether the last row stays in view while the others scroll.
  has_footer: Bool,
  heading_width: Size,
  // With the gap before it. All columns are as wide as the widest, so no number is ever cut.
  cell_width: Size,
  // The same, if the columns' names are left out.
  least_cell_width: Size,
}

pub fn Grid.new(
  take row_names: List<Text>,
  take column_names: List<Text>,
  has_footer: Bool = false,
  cell: fn(Size, Size) -> Run,
) -> Grid {
  cells = List.filled_by(
    row_names.size,
    row => List.filled_by(column_names.size, column => cell(row, column)),
  )
  widest_cell = widest(cells.flat_map(row => row.map(run => run.text)))
  Grid {
    heading_width: widest(row_names),
    cell_width: max(widest(column_names), widest_cell) + 1,
    least_cell_width: widest_cell + 1,
    row_names,
    column_names,
    cells,
    has_footer,
  }
}

pub fn widest(texts: [Text]) -> Size { texts.map(text => tui.display_width(text)).max() else 0 }

pub fn Grid.width(self) -> Size { @heading_width + @cell_width * @column_names.size }

pub fn Grid.height(self) -> Size { @row_names.size + 1 }

// The first and the end of as many items as there's room for, with `chosen` near the middle.
pub fn window(count: Size, room: Int, chosen: Size) -> (Size, Size) {
  shown = min(max(room, 0), count)
  first = (chosen - shown / 2).clamp(0, count - shown)
  (first, first + shown)
}

// The rows from `top` up to `bottom` that are in view, of `count` that scroll under a heading.
pub data VisibleRows { top: Size, bottom: Size, count: Size }

// If there isn't room for them all and the footers, the frame's last line is kept for a caption.
pub fn VisibleRows.new(frame: Frame, count: Size, chosen: Size, footers: Size = 0) -> VisibleRows {
  room = frame.rows - 1 - footers
  (top, bottom) = window(count, if count <= room { count } else { room - 1 }, chosen)
  VisibleRows { top, bottom, count }
}

// Says which rows are in view, unless they all are.
pub fn VisibleRows.put_caption(self, edit frame: Frame) {
  if @bottom - @top < @count {
    frame.put(0, frame.rows - 1, "rows {@top + 1} to {@bottom} of {@count}", dim)
  }
}

// The widths of the headings and of a column. Names give way if there isn't room for one column.
fn Grid.widths_within(self, room: Int) -> (Size, Size) {
  share = max(room - @heading_width, room / 2)
  cell_width = max(min(@cell_width, share), @least_cell_width)
  (min(@heading_width, max(room - cell_width, 0)), cell_width)
}

pub fn Grid.draw(self, edit frame: Frame, cursor: Cell?) {
  // If the columns don't all fit, room is kept to say that there are more.
  room = frame.columns - if @width() <= frame.columns { 0 } else { 2 }
  (heading_width, cell_width) = @widths_within(room)
  column_room = (room - heading_width) / cell_width
  footers = if @has_footer { 1 } else { 0 }
  row_count = @row_names.size - footers
  rows = VisibleRows.new(frame, row_count, cursor?.row else 0, footers)
  (left, right) = window(@column_names.size, column_room, cursor?.column else 0)

  for column in left..right {
    style = Style { bold: true, underline: column == cursor?.column }
    x = heading_width + (column - left) * cell_width
    put_cell(edit frame, x, 0, cell_width, Run { text: @column_names[column], style })
  }

  for line in 0..rows.bottom - rows.top + footers {
    row = if rows.top + line < rows.bottom { rows.top + line } else { row_count }
    frame.put(0, line + 1, tui.truncate(@row_names[row], heading_width), Style {
      bold: true,
      underline: row == cursor?.row,
    })

    for column in left..right {
      run = @cells[row][column]
      style = Style { ..run.style, reverse: cursor == Cell { row, column } }
      x = heading_width + (column - left) * cell_width
      put_cell(edit frame, x, line + 1, cell_width, Run { ..run, style })
    }
  }

  if left > 0 { frame.put(0, 0, "‹", dim) }
  if right < @column_names.size { frame.put(frame.columns - 1, 0, "›", dim) }
  rows.put_caption(edit frame)
}

// `x` and `width` include the gap before the cell.
fn put_cell(edit frame: Frame, x: Int, y: Int, width: Size, run: Run) {
  text = tui.truncate(run.text, width - 1)
  frame.put(x + 1, y, " ".repeat(width - 1 - tui.display_width(text)) + text, run.style)
}
