// The screen on which movements are grouped into stages.
import extra/term_ui as ui
import extra/tui { Run, Style }
import ./app { App }
import ./grid { Grid }
import ./plan { Plan }
import ./widgets { is_typed }

const dim = Style { dim: true }

pub const hints =
  "a add a stage, Space put in or take out, d delete the stage, e edit its time, < earlier, > later"

pub fn show(edit state: App) {
  stage_count = state.plan.junction.stages.size
  state.stage_cell = widgets.steered(state.stage_cell, state.plan.routes.size, stage_count)
  if is_typed('a') { state.add_stage() }
  if stage_count == 0 {
    ui.text("A stage is a group of movements that have green together. Press a to add one.")
    return ui.spacer()
  }

  shown = state.shown()
  ui.row(height: :fill, () => {
    ui.panel("Stages", width: :fill, () => {
      ui.canvas((edit frame) => member_grid(shown).draw(edit frame, state.stage_cell))
      ui.label("● in   · may join   ✕ conflicts", style: dim)
    })

    ui.panel("Pause from stage to stage (s)", width: :fill, () => {
      ui.canvas((edit frame) => change_grid(shown).draw(edit frame, grid.Cell {
        row: state.stage_cell.column,
        column: state.stage_cell.column,
      }))
    })
  })

  left_out = shown.junction.in_no_stage()
  ui.text(
    if left_out.is_empty() { "" } else { "In no stage: {left_out.join(", ")}" },
    style: Style { color: :yellow },
  )

  if not shown.routes.is_empty() and is_typed(' ') { state.toggle_in_stage() }
  if is_typed('e') { state.ask_for_stage_time() }
  if is_typed('<') { state.move_stage(-1) }
  if is_typed('>') { state.move_stage(1) }
  if is_typed('d') or ui.is_pressed(:delete) { state.remove_stage() }
}

fn stage_numbers(shown: Plan) -> List<Text> {
  List.filled_by(shown.junction.stages.size, i => "{i + 1}".pad_start(2))
}

fn member_grid(shown: Plan) -> Grid {
  names = shown.junction.movements.map(movement => Text(movement.name))
  Grid.new(names + ["Time (s)"], stage_numbers(shown), has_footer: true, (row, stage) => {
    if row == names.size {
      Run { text: "{shown.junction.stages[stage].seconds}" }
    } else if shown.junction.stages[stage].members.has(shown.junction.movements[row].name) {
      Run { text: "●", style: Style { color: :green } }
    } else if shown.rivals_in_stage(row, stage).is_empty() {
      Run { text: "·" }
    } else {
      Run { text: "✕", style: Style { color: :red, dim: true } }
    }
  })
}

fn change_grid(shown: Plan) -> Grid {
  Grid.new(stage_numbers(shown), stage_numbers(shown), (from, to) => {
    Run { text: if from == to { "" } else { "{shown.stage_change_seconds(from, to)}" } }
  })
}
