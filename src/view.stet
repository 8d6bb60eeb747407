// What the screen shows, and what each key does.
import extra/term_ui as ui
import extra/tui { Key }
import ./app { App }
import ./picture

// Each has an arrow, a letter that does the same, and a capital that goes further.
table Direction | arrow: Key | letter: Char | capital: Char | east: Int | north: Int {
  left          | :left      | 'h'          | 'H'           | -1        | 0
  down          | :down      | 'j'          | 'J'           | 0         | -1
  up            | :up        | 'k'          | 'K'           | 0         | 1
  right         | :right     | 'l'          | 'L'           | 1         | 0
}

const long_stride = 10

// This runs again after every key, so it changes the state only inside a handler.
pub fn show(edit state: App) {
  ui.with_size((columns, rows) => {
    state.aim_camera(columns, rows)
    ui.canvas((edit frame) => picture.draw(edit frame, state))
  })

  cursor = state.camera.cursor
  ui.label("x {cursor.x}  y {cursor.y}  step {state.camera.step()} m")
  cursor_keys(edit state)
  if ui.is_pressed(:char('q'), help: "quit") { ui.quit() }
  ui.key_help()
}

fn cursor_keys(edit state: App) {
  for way in Direction.all {
    if ui.is_pressed(way.arrow) or ui.is_pressed(:char(way.letter)) {
      state.camera.move_cursor(way.east, way.north)
    }

    if ui.is_pressed(way.arrow, mods: :shift) or ui.is_pressed(:char(way.capital)) {
      state.camera.move_cursor(way.east * long_stride, way.north * long_stride)
    }
  }

  if ui.is_pressed(:char('+')) or ui.is_pressed(:char('=')) { state.camera.zoom_in() }
  if ui.is_pressed(:char('f')) { state.wants_fit = true }
  if ui.is_pressed(:char('-')) { state.camera.zoom_out() }
}
