// The junction, as it's drawn on the terminal.
import math { pi }
import extra/tui { Color, Frame, Style }
import ./app { App, Sketch }
import ./band { Band }
import ./camera { Camera }
import ./curve { Curve }
import ./dots { Dots }
import ./junction { StopLine, User }
import ./plan { Plan }
import ./space { Point, Vector }
import ./things { Thing }

const overlap_style = Style { color: :red }
const stop_line_style = Style { bold: true }
const active_style = Style { color: :yellow, bold: true }
const arrows = ["→", "↗", "↑", "↖", "←", "↙", "↓", "↘"]

table user_color(user: User) -> Color {
  :car        => :cyan
  :bicycle    => :green
  :pedestrian => :magenta
}

pub fn draw(edit frame: Frame, state: App) {
  var dots = Dots.new(state.camera, frame.columns, frame.rows)
  shown = state.shown()
  every_movement: List<Size> = List.filled_by(shown.routes.size, i => i)
  draw_movements(edit dots, shown, every_movement)
  for line in shown.junction.stop_lines { draw_stop_line(edit dots, line, stop_line_style) }
  if state.selected is some(handle) { draw_selected(edit dots, shown, handle.thing) }
  if state.gesture is :sketching(sketch) { draw_sketch(edit dots, sketch, state.camera.cursor) }
  draw_cross(edit dots, state.camera.cursor.vector())
  dots.put(edit frame)
  put_stop_line_labels(edit frame, dots, shown)
  put_movement_labels(edit frame, dots, shown, every_movement)
  if state.selected is some(handle) {
    for i, point in things.points(shown.junction, handle.thing) {
      put_at(
        edit frame,
        dots,
        point.vector(),
        if i == handle.point { "●" } else { "○" },
        active_style,
      )
    }
  }

  frame.cursor = dots.cell_at(state.camera.cursor.vector())
}

// Just two movements, and the worst point for the end of the first and the start of the second.
pub fn draw_pair(edit frame: Frame, shown: Plan, ending: Size, starting: Size) {
  var lens = Camera.new()
  lens.fit(shown.junction.all_points(), frame.columns, frame.rows)
  pair = Set.of([ending, starting]).keys()
  var dots = Dots.new(lens, frame.columns, frame.rows)
  draw_movements(edit dots, shown, pair)
  dots.put(edit frame)
  put_movement_labels(edit frame, dots, shown, pair)
  if shown.conflicts[ending][starting] is some(conflict) {
    put_at(edit frame, dots, conflict.place, "✕", active_style)
  }
}

// The terminal's own cursor can't show which half of a row it's in.
fn draw_cross(edit dots: Dots, place: Vector) {
  for arm in [Vector { x: 2.0, y: 0.0 }, Vector { x: 0.0, y: 2.0 }] {
    dots.line(place - arm * dots.metres_a_dot, place + arm * dots.metres_a_dot, active_style)
  }
}

fn draw_movements(edit dots: Dots, shown: Plan, indexes: [Size]) {
  var overlaps = List<(Int, Int)>()
  for i in indexes {
    movement = shown.junction.movements[i]
    (ground, style) = (shown.routes[i].band, Style { color: user_color(movement.user) })
    overlaps.append(dots.outline(ground, style))

    // The outline of a band this narrow could slip between the dots.
    if ground.width < 2.0 * dots.metres_a_dot { draw_chain(edit dots, ground.centre.points, style) }
  }

  for (x, y) in overlaps {
    if x % 2 == 0 and y % 2 == 0 { dots.set(x, y, overlap_style) }
  }
}

fn draw_selected(edit dots: Dots, shown: Plan, thing: Thing) {
  match thing {
    :stop_line(i) => draw_stop_line(edit dots, shown.junction.stop_lines[i], active_style)
    :movement(i) => {
      _ = dots.outline(shown.routes[i].band, active_style)
      draw_chain(edit dots, shown.routes[i].band.centre.points, active_style)
    }
  }
}

fn draw_sketch(edit dots: Dots, sketch: Sketch, cursor: Point) {
  centre = Curve.through(sketch.points_to(cursor)) else return
  draw_chain(edit dots, centre.points, active_style)
  if sketch.shape is :movement(user, _) {
    _ = dots.outline(Band.new(centre, space.to_float(user.width), is_two_way: false), active_style)
  }
}

fn draw_chain(edit dots: Dots, places: [Vector], style: Style) {
  for i in 1..places.size { dots.line(places[i - 1], places[i], style) }
}

fn draw_stop_line(edit dots: Dots, line: StopLine, style: Style) {
  (from, to) = (line.ends[0].vector(), line.ends[1].vector())
  aside = (to - from).normalize_or_zero().perpendicular() * (dots.metres_a_dot / 2.0)
  for offset in [aside, -aside] { dots.line(from + offset, to + offset, style) }
}

fn put_at(edit frame: Frame, dots: Dots, place: Vector, text: Str, style: Style) {
  (column, row) = dots.cell_at(place)
  frame.put(column, row, text, style)
}

fn put_stop_line_labels(edit frame: Frame, dots: Dots, shown: Plan) {
  for line in shown.junction.stop_lines {
    (from, to) = (line.ends[0].vector(), line.ends[1].vector())
    beyond = to + (to - from).normalize_or_zero() * (5.0 * dots.metres_a_dot)
    put_at(edit frame, dots, beyond, line.name, stop_line_style)
  }
}

fn put_movement_labels(edit frame: Frame, dots: Dots, shown: Plan, indexes: [Size]) {
  places = shown.label_places(clearance: 6.0 * dots.metres_a_dot)
  for i in indexes {
    movement = shown.junction.movements[i]
    (ground, style) = (shown.routes[i].band, Style { color: user_color(movement.user), bold: true })
    (end, heading) = ground.centre.at(ground.length - 3.0 * dots.metres_a_dot)
    if not ground.is_two_way { put_at(edit frame, dots, end, arrow(heading), style) }

    (column, row) = dots.cell_at(places[i])
    frame.put(column - tui.display_width(movement.name) / 2, row, movement.name, style)
  }
}

fn arrow(heading: Vector) -> Str {
  arrows[(heading.y.atan2(heading.x) * 4.0 / pi).round().to_int_clamped().floor_mod(arrows.size)]
}
