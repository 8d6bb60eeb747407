// The screen that shows when each light is green.
import extra/term_ui as ui
import extra/tui { Frame, Run, Style }
import ./app { App }
import ./cycle { Cycle, Green }
import ./grid { Cell, Grid, VisibleRows }
import ./plan { Plan }
import ./widgets { short_name }

const bold = Style { bold: true }
const dim = Style { dim: true }

pub const hints =
  "↑↓ choose a movement, ←→ go through the stages and their greens, e set the length"

pub fn show(edit state: App) {
  state.cycle_cell =
    widgets.steered(state.cycle_cell, state.plan.routes.size, state.plan.junction.stages.size)
  if widgets.is_typed('e') { state.ask_for_set_length() }

  (shown, cell) = (state.shown(), state.cycle_cell)
  timed = shown.cycle else {
    ui.text("There's no cycle, since there are no stages. Add one on screen 3.")
    set_length_line(shown)
    left_out_line(shown)
    return ui.spacer()
  }

  ui.label("The cycle is {timed.times.length} s.", style: bold)
  set_length_line(shown)
  table = stage_grid(shown, timed)
  ui.canvas(height: :fixed(table.height()), (edit frame) => table.draw(edit frame, Cell {
    column: cell.column,
  }))

  if shown.routes.is_empty() { return ui.spacer() }

  ui.with_size((_, rows) => {
    ui.canvas((edit frame) => draw_bars(edit frame, shown, timed, cell))
    left_out_line(shown)
    for line in explanation(shown, timed, cell, max(rows / 5, 1)) { ui.text(line) }
  })
}

fn set_length_line(shown: Plan) {
  text = shown.length_text() else return
  ui.label(
    text,
    style: if shown.shortfall() is none { Style {} } else { Style { ..bold, color: :red } },
  )
}

// It's cut short if it's long, since each movement's own row says so too.
fn left_out_line(shown: Plan) {
  left_out = shown.junction.in_no_stage()
  if not left_out.is_empty() {
    ui.label("In no stage: {left_out.join(", ")}", style: Style { color: :yellow })
  }
}

fn stage_grid(shown: Plan, timed: Cycle) -> Grid {
  figures = timed.stage_figures(shown.junction)
  Grid.new(
    figures.map(figure => figure.heading),
    List.filled_by(shown.junction.stages.size, i => "Stage {i + 1}"),
    (row, stage) => Run { text: "{figures[row].by_stage[stage]}" },
  )
}

// Of one movement's greens, the one that's on in this stage, or else the next, or else the last.
fn nearest_green(greens: [Green], timed: Cycle, stage: Size) -> Size {
  second = timed.times.starts[stage]
  greens.find_where(green => green.is_on(second))
    else greens.find_where(green => green.start > second)
    else max(greens.size - 1, 0)
}

// A row for each movement, under a line of the stages' numbers.
fn draw_bars(edit frame: Frame, shown: Plan, timed: Cycle, cell: Cell) {
  names = shown.junction.movement_names()
  greens = List.filled_by(names.size, movement => timed.greens_of(movement))
  name_width = min(grid.widest(names), frame.columns / 5)

  // There's always room for one green's figures, however long they are.
  green_width = "{timed.times.length} to {timed.times.length}, ".size
  green_room = max(frame.columns * 2 / 5 / green_width, 1)
  most_greens = greens.map(own => own.size).max() else 0
  figures_width = max(min(most_greens, green_room) * green_width + 2, cycle.no_greens.size)
  bar_x = name_width + 3
  bar_room = max(frame.columns - bar_x - figures_width - 1, 1)

  // Where there's room, each second gets a whole number of columns.
  bar_width = if timed.times.length <= bar_room {
    bar_room - bar_room % timed.times.length
  } else {
    bar_room
  }

  frame.put(bar_x, 0, ruler(timed, bar_width), dim)

  rows = VisibleRows.new(frame, names.size, cell.row)
  for row in rows.top..rows.bottom {
    y = row - rows.top + 1
    frame.put(0, y, if row == cell.row { "▸" } else { "" }, bold)
    frame.put(2, y, tui.truncate(names[row], name_width), Style {
      ..bold,
      reverse: row == cell.row,
    })

    frame.put(bar_x, y, bar(greens[row], timed.times.length, bar_width), Style { color: :green })
    nearest = nearest_green(greens[row], timed, cell.column)
    frame.put(bar_x + bar_width + 1, y, figures_around(greens[row], nearest, green_room), Style {})
  }

  rows.put_caption(edit frame)
}

// Each stage's number, where that stage starts. Those that there's no room for are left out.
fn ruler(timed: Cycle, width: Size) -> Text {
  var line = ""
  for stage, start in timed.times.starts {
    x = start * width / timed.times.length
    if x >= line.size { line = "{line.pad_end(x)}{stage + 1} " }
  }

  line
}

// A column that's green for only some of its time is shaded, so no short green or red is lost.
fn bar(greens: [Green], length: Int, width: Size) -> Text {
  var columns = List.filled(width, "·")
  for green in greens {
    for (from, to) in green.spans(length) {
      for x in from * width / length..(to * width).ceil_div(length) {
        is_whole = from * width <= x * length and (x + 1) * length <= to * width
        columns[x] = if is_whole { "█" } else { "▒" }
      }
    }
  }

  columns.join("")
}

fn figures_around(greens: [Green], chosen: Size, room: Size) -> Text {
  (first, end) = grid.window(greens.size, room, chosen)
  (if first > 0 { "‹ " } else { "" })
    + cycle.figures(greens[first..end])
    + (if end < greens.size { " ›" } else { "" })
}

// What the chosen movement's starts waited for, for as many of them as there's room for.
fn explanation(shown: Plan, timed: Cycle, cell: Cell, room: Size) -> List<Text> {
  greens = timed.greens_of(cell.row)
  if greens.is_empty() {
    return ["{short_name(shown, cell.row)} is in no stage, so it's never green."]
  }

  (first, end) = grid.window(greens.size, room, nearest_green(greens, timed, cell.column))
  var lines = greens[first..end].map(green => {
    "Green from {green.text()}: {short_name(shown, cell.row)} {wait_text(shown, green)}."
  })

  if end - first < greens.size {
    lines.push("Use ← and → for the rest of its {greens.size} greens.")
  }

  lines
}

fn wait_text(shown: Plan, green: Green) -> Text {
  match green.waited {
    none => "is always green"
    some(:stage_end(stage)) => "waited for the end of stage {stage + 1}"
    some(:pause(ending, seconds)) => "waited for the {seconds} s from {short_name(shown, ending)}"
    some(:yielding(to)) => "waited for {short_name(shown, to)}, to which it yields"
  }
}
