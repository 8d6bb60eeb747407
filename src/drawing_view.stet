// The screen on which the junction is drawn, and its keys.
import extra/term_ui as ui
import extra/tui { Style }
import ./app { App }
import ./pauses_view
import ./picture
import ./widgets { Direction, is_typed }

const long_stride = 10

pub fn show(edit state: App) {
  ui.with_size((all_columns, all_rows) => ui.row(height: :fill, () => {
    ui.with_size((columns, rows) => {
      state.aim_camera(columns, rows)
      ui.canvas((edit frame) => picture.draw(edit frame, state))
    })

    pauses_view.side_panel(state, all_columns / 2, all_rows)
  }))

  ui.row(gap: 2, () => {
    ui.label(selection_text(state), width: :fill)
    cursor = state.camera.cursor
    ui.label("x {cursor.x}  y {cursor.y}  step {state.camera.step()} m", style: Style { dim: true })
  })

  cursor_keys(edit state)
  match state.gesture {
    :idle => idle_keys(edit state)
    :sketching(sketch) => sketch_keys(edit state, can_bend: sketch.shape is not :stop_line)
    :carrying(_) => ending_keys(edit state)
  }
}

fn selection_text(state: App) -> Text {
  handle = state.selected else return ""
  shown = state.shown()
  match handle.thing {
    :stop_line(i) => "{shown.junction.stop_lines[i].name}: stop line"
    :movement(i) => {
      movement = shown.junction.movements[i]
      start = if movement.stop_line is some(line) { " from {line}" } else { "" }
      "{movement.name}: {movement.user.title}{start}, {shown.routes[i].band.length.to_fixed(1)} m long"
    }
  }
}

// What the last rows of the screen say about the keys.
pub fn hints(state: App) -> Str {
  match state.gesture {
    :idle => "s stop line, w crosswalk, c car, b bicycle, Tab select, m move, Enter drag, i bend, e speeds, d delete, +/- zoom"
    :carrying(_) =>
      "arrows move it, +/- change the step, g go to x and y, Enter put it down, Esc put it back"
    :sketching(sketch) if sketch.shape is :stop_line =>
      "arrows go to the other end, Enter finish, Esc cancel"
    :sketching(_) => "Space bend here, Enter finish here, Backspace take a point back, Esc cancel"
  }
}

fn cursor_keys(edit state: App) {
  for way in Direction.all {
    if way.is_pressed() { stride(edit state, way, 1) }
    if ui.is_pressed(way.arrow, mods: :shift) or is_typed(way.capital) {
      stride(edit state, way, long_stride)
    }
  }

  if is_typed('g') { state.ask_for_place() }
  if is_typed('+') or is_typed('=') { state.camera.zoom_in() }
  if is_typed('-') { state.camera.zoom_out() }
}

fn stride(edit state: App, way: Direction, steps: Int) {
  state.move_cursor_to(state.camera.beside_cursor(way.east * steps, way.north * steps) else return)
}

fn idle_keys(edit state: App) {
  if ui.is_pressed(:tab) { state.select_next_thing(1) }
  if ui.is_pressed(:tab, mods: :shift) { state.select_next_thing(-1) }
  if is_typed('n') { state.select_next_point() }
  if is_typed('m') { state.pick_up_thing() }
  if ui.is_pressed(:enter) { state.pick_up_point() }
  if is_typed('e') { state.ask_for_figures() }
  if is_typed('i') { state.add_bend() }
  if is_typed('x') { state.remove_point() }
  if is_typed('d') or ui.is_pressed(:delete) { state.remove_thing() }
  if is_typed('f') { state.wants_fit = true }
  if is_typed('s') { state.start_stop_line() }
  if is_typed('w') { state.start_movement(:pedestrian) }
  if is_typed('c') { state.start_movement(:car) }
  if is_typed('b') { state.start_movement(:bicycle) }
}

fn sketch_keys(edit state: App, can_bend: Bool) {
  if can_bend and is_typed(' ') { state.set_bend() }
  if ui.is_pressed(:backspace) { state.take_back_point() }
  ending_keys(edit state)
}

fn ending_keys(edit state: App) {
  if ui.is_pressed(:enter) { state.finish_gesture() }
  if ui.is_pressed(:escape) { state.cancel_gesture() }
}
