// The table of pauses.
import extra/term_ui as ui
import extra/tui { Run, Style }
import ./app { App }
import ./grid { Grid }
import ./plan { Change, Plan }

const changed_style = Style { color: :yellow, bold: true }

// Room for a line such as "C1 to C2: none → 5 s".
const least_side_width = 24

fn pause_grid(shown: Plan, changes: [Change]) -> Grid {
  names = shown.junction.movements.map(movement => Text(movement.name))
  changed = Set.of(changes.map(change => (change.ending, change.starting)))
  Grid.new(names, names, (row, column) => {
    text = shown.cell_text(row, column) else (if row == column { "" } else { "·" })
    style = if changed.has((row, column)) {
      changed_style
    } else {
      Style { dim: shown.seconds(row, column) is none }
    }

    Run { text, style }
  })
}

// The table beside the drawing, and what the last edit changed in it.
pub fn side_panel(state: App, max_width: Size, rows: Size) {
  (shown, changes) = (state.shown(), state.changes())
  table = pause_grid(shown, changes)
  fits = table.width() + 2 <= max_width and table.height() + 2 <= rows
  width = max(if fits { table.width() + 2 } else { 0 }, least_side_width)
  ui.panel("Pauses (s)", width: :fixed(width), height: :fill, () => {
    if fits {
      ui.canvas(height: :fixed(table.height()), (edit frame) => table.draw(edit frame, none))
    } else {
      ui.text("The table is too large to fit here, so this lists what changes.", style: Style {
        dim: true,
      })
    }

    if not changes.is_empty() { ui.label("") }
    for change in changes.first_items(rows) {
      ui.label(change_text(shown, change), style: changed_style)
    }
  })
}

fn change_text(shown: Plan, change: Change) -> Text {
  movements = shown.junction.movements
  after = shown.seconds(change.ending, change.starting)
  "{movements[change.ending].name} to {movements[change.starting].name}: {seconds_text(change.before)} → {seconds_text(after)}"
}

fn seconds_text(seconds: Int?) -> Text {
  if seconds is some(count) { "{count} s" } else { "none" }
}
