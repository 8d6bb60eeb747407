// The screen on which movements are grouped into stages.
import extra/term_ui as ui
import extra/tui { Run, Style }
import ./app { App }
import ./grid { Grid }
import ./junction { Name }
import ./plan { Plan }
import ./widgets { is_typed }

const dim = Style { dim: true }

// Enough for the panels with one row each, and for the list of movements in no stage. No notice may
// take these, since Space acts on the chosen row.
pub const least_rows = 9

pub const hints =
  "a add a stage, Space put in or take out, d delete the stage, e edit its time, < earlier, > later"

pub fn show(edit state: App) {
  stage_count = state.plan.junction.stages.size
  state.stage_cell = widgets.steered(state.stage_cell, state.plan.routes.size, stage_count)
  if is_typed('a') { state.add_stage() }
  if stage_count == 0 {
    ui.text("A stage is a group of movements that have green together. Press a to add one.")
    return ui.spacer()
  }

  shown = state.shown()
  ui.row(height: :fill, () => {
    ui.panel("Stages", width: :fill, () => {
      ui.canvas((edit frame) => member_grid(shown).draw(edit frame, state.stage_cell))
      ui.label("● in   · may join   ✕ conflicts", style: dim)
    })

    ui.panel("Pause from stage to stage (s)", width: :fill, () => {
      ui.canvas((edit frame) => change_grid(shown).draw(edit frame, grid.Cell {
        row: state.stage_cell.column,
        column: state.stage_cell.column,
      }))
    })
  })

  ui.with_size(height: :fit, (columns, _) => {
    for line in left_out_lines(shown.junction.in_no_stage(), columns) {
      ui.label(line, style: Style { color: :yellow })
    }
  })

  if not shown.routes.is_empty() and is_typed(' ') { state.toggle_in_stage() }
  if is_typed('e') { state.ask_for_stage_time() }
  if is_typed('<') { state.move_stage(-1) }
  if is_typed('>') { state.move_stage(1) }
  if is_typed('d') or ui.is_pressed(:delete) { state.remove_stage() }
}

// Two lines at most, with as many names as fit and then a count of the rest.
fn left_out_lines(names: [Name], columns: Size) -> List<Text> {
  if names.is_empty() { return [""] }

  (heading, all) = ("In no stage:", names.join(", "))
  if tui.display_width("{heading} {all}") <= columns { return ["{heading} {all}"] }

  split = fitting(names[..names.size - 1], columns - "{heading} ,".size)
  first = heading + names[..split].map(name => " {name},").join("")
  rest = names[split..]
  if rest.size == 1 or fitting(rest, columns) == rest.size { return [first, rest.join(", ")] }

  // A name that's too long for the line is shortened.
  room = max(columns - " and {rest.size - 1} more".size, 0)
  named = max(fitting(rest, room), 1)
  [first, "{tui.truncate(rest[..named].join(", "), room)} and {rest.size - named} more"]
}

// How many of the names fit, with commas between them.
fn fitting(names: [Name], columns: Int) -> Size {
  var width = 0
  for i, name in names {
    width += tui.display_width(name) + if i > 0 { ", ".size } else { 0 }
    if width > columns { return i }
  }

  names.size
}

expect left_out_lines(["C1", "C2"], 19) == ["In no stage: C1, C2"]
expect left_out_lines(["C1", "C2"], 18) == ["In no stage: C1,", "C2"]

expect left_out_lines(["C1", "Longer", "Longest", "P1"], 19)
  == ["In no stage: C1,", "Longer, Longest, P1"]

expect left_out_lines(["C1", "Longer", "Longest", "P1"], 18)
  == ["In no stage: C1,", "Longer and 2 more"]

expect left_out_lines(["Bahnhofstrasse_West", "P1"], 18) == ["In no stage:", "Bahnho… and 1 more"]

fn stage_numbers(shown: Plan) -> List<Text> {
  List.filled_by(shown.junction.stages.size, i => "{i + 1}".pad_start(2))
}

fn member_grid(shown: Plan) -> Grid {
  names = shown.junction.movement_names()
  Grid.new(names + ["Time (s)"], stage_numbers(shown), has_footer: true, (row, stage) => {
    if row == names.size {
      Run { text: "{shown.junction.stages[stage].seconds}" }
    } else if shown.junction.stages[stage].members.has(shown.junction.movements[row].name) {
      Run { text: "●", style: Style { color: :green } }
    } else if shown.rivals_in_stage(row, stage).is_empty() {
      Run { text: "·" }
    } else {
      Run { text: "✕", style: Style { color: :red, dim: true } }
    }
  })
}

fn change_grid(shown: Plan) -> Grid {
  Grid.new(stage_numbers(shown), stage_numbers(shown), (from, to) => {
    Run { text: if from == to { "" } else { "{shown.stage_change_seconds(from, to)}" } }
  })
}
