// The screen on which the junction is drawn, and its keys.
import extra/term_ui as ui
import extra/tui { Style }
import ./app { App }
import ./picture
import ./widgets { Direction, is_typed }

const long_stride = 10

pub fn show(edit state: App) {
  ui.with_size((columns, rows) => {
    state.aim_camera(columns, rows)
    ui.canvas((edit frame) => picture.draw(edit frame, state))
  })

  cursor = state.camera.cursor
  ui.label("x {cursor.x}  y {cursor.y}  step {state.camera.step()} m", style: Style { dim: true })

  cursor_keys(edit state)
  match state.gesture {
    :idle => idle_keys(edit state)
    :sketching(sketch) => sketch_keys(edit state, can_bend: sketch.shape is not :stop_line)
  }
}

// What the last rows of the screen say about the keys.
pub fn hints(state: App) -> Str {
  match state.gesture {
    :idle => "s stop line, w crosswalk, c car, b bicycle, +/- zoom, f fit"
    :sketching(sketch) if sketch.shape is :stop_line =>
      "arrows go to the other end, Enter finish, Esc cancel"
    :sketching(_) => "Space bend here, Enter finish here, Backspace take a point back, Esc cancel"
  }
}

fn cursor_keys(edit state: App) {
  for way in Direction.all {
    if way.is_pressed() { state.camera.move_cursor(way.east, way.north) }
    if ui.is_pressed(way.arrow, mods: :shift) or is_typed(way.capital) {
      state.camera.move_cursor(way.east * long_stride, way.north * long_stride)
    }
  }

  if is_typed('+') or is_typed('=') { state.camera.zoom_in() }
  if is_typed('-') { state.camera.zoom_out() }
}

fn idle_keys(edit state: App) {
  if is_typed('f') { state.wants_fit = true }
  if is_typed('s') { state.start_stop_line() }
  if is_typed('w') { state.start_movement(:pedestrian) }
  if is_typed('c') { state.start_movement(:car) }
  if is_typed('b') { state.start_movement(:bicycle) }
}

fn sketch_keys(edit state: App, can_bend: Bool) {
  if can_bend and is_typed(' ') { state.set_bend() }
  if ui.is_pressed(:backspace) { state.take_back_point() }
  if ui.is_pressed(:enter) { state.finish_gesture() }
  if ui.is_pressed(:escape) { state.cancel_gesture() }
}
