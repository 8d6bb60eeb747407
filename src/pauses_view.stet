// The table of pauses, on its own screen and beside the drawing.
import extra/term_ui as ui
import extra/tui { Run, Style }
import ./app { App }
import ./grid { Grid }
import ./pause
import ./picture
import ./plan { Change, Plan }
import ./widgets { is_typed, short_name }

const changed_style = Style { color: :yellow, bold: true }

// Room for a line such as "C1 to C2: none → 5 s".
const least_side_width = 24
const least_picture_width = 24

pub const hints = "arrows choose a pair, y row yields to column"

pub fn show(edit state: App) {
  count = state.plan.routes.size
  if count < 2 {
    ui.text("Draw two movements, and the pauses between them will be listed here.")
    return ui.spacer()
  }

  state.pause_cell = widgets.steered(state.pause_cell, count, count)
  if is_typed('y') { state.toggle_yield() }

  (shown, cell) = (state.shown(), state.pause_cell)
  table = pause_grid(shown, state.changes())
  ui.label("Seconds from the end of a row's green to the start of a column's", style: Style {
    dim: true,
  })

  ui.with_size((columns, _) => ui.row(height: :fill, gap: 2, () => {
    ui.canvas(
      width: :fixed(min(table.width(), columns)),
      (edit frame) => table.draw(edit frame, cell),
    )
    if columns - table.width() >= least_picture_width {
      ui.canvas((edit frame) => picture.draw_pair(edit frame, shown, cell.row, cell.column))
    }
  }))

  // The lines that an explanation doesn't need are kept blank, so that the table stays still.
  lines = explanation(shown, cell.row, cell.column)
  for i in 0..4 { ui.text(lines.get(i) else "") }
}

fn explanation(shown: Plan, row: Size, column: Size) -> List<Text> {
  (ending, starting) = (shown.junction.movements[row], shown.junction.movements[column])
  (last, first) = (short_name(shown, row), short_name(shown, column))
  if row == column { return [] }

  mark: (Text, Text)? = if shown.junction.yields_to(ending.name, starting.name) {
    (last, first)
  } else if shown.junction.yields_to(starting.name, ending.name) {
    (first, last)
  } else {
    none
  }

  conflict = shown.conflicts[row][column] else {
    apart = "{last} and {first} don't overlap."
    (giver, taker) = mark else return [apart]
    return [apart, "{giver} is marked to yield to {taker}, which applies if they overlap again."]
  }

  (worst, slow, fast) = (conflict.pause.worst, ending.timing, starting.timing)
  sum = pause.working(slow, fast, worst)
  sharing = if mark is some((giver, taker)) {
    "{giver} yields to {taker}, so they may share a stage."
  } else {
    "Neither yields, so they can't share a stage."
  }

  [
    "{last} clears in {slow.overrun} s + ({worst.clearing} m + {slow.length} m) / {slow.clearing_speed} m/s = {sum.to_clear.to_fixed(2)} s",
    "{first} arrives in {worst.arriving} m / {fast.arriving_speed} m/s = {sum.to_arrive.to_fixed(2)} s",
    "The worst meeting point needs {sum.needed} s, so the pause is {conflict.pause.seconds} s.",
    sharing,
  ]
}

fn pause_grid(shown: Plan, changes: [Change]) -> Grid {
  names = shown.junction.movement_names()
  changed = Set.of(changes.map(change => (change.ending, change.starting)))
  Grid.new(names, names, (row, column) => {
    var text = shown.cell_text(row, column)
    style = if changed.has((row, column)) { changed_style } else { Style { dim: text.is_empty() } }
    if row != column and shown.seconds(row, column) is none { text.add("·") }

    Run { text, style }
  })
}

// The table beside the drawing, and what the last edit changed in it.
pub fn side_panel(state: App, max_width: Size, rows: Size) {
  (shown, changes) = (state.shown(), state.changes())
  table = pause_grid(shown, changes)
  fits = table.width() + 2 <= max_width and table.height() + 2 <= rows
  width = max(if fits { table.width() + 2 } else { 0 }, least_side_width)
  ui.panel("Pauses (s)", width: :fixed(width), height: :fill, () => {
    if fits {
      ui.canvas(height: :fixed(table.height()), (edit frame) => table.draw(edit frame, none))
    } else {
      ui.text("The table is too large to fit here, so this lists what changes.", style: Style {
        dim: true,
      })
    }

    if not changes.is_empty() { ui.label("") }
    for change in changes.first_items(rows) {
      for line in change_lines(shown, change, width - 2) { ui.label(line, style: changed_style) }
    }
  })
}

// If it needs several lines, the figures are kept together on the last.
fn change_lines(shown: Plan, change: Change, width: Int) -> List<Text> {
  movements = shown.junction.movements
  after = shown.seconds(change.ending, change.starting)
  var lines: List<Text> = ["{movements[change.ending].name} to"]
  for part in [
    "{movements[change.starting].name}:",
    "{seconds_text(change.before)} → {seconds_text(after)}",
  ] {
    joined = "{lines[lines.size - 1]} {part}"
    if tui.display_width(joined) <= width {
      lines[lines.size - 1] = joined
    } else {
      lines.push(part)
    }
  }

  lines
}

fn seconds_text(seconds: Int?) -> Text {
  if seconds is some(count) { "{count} s" } else { "none" }
}
