// The stop lines and movements of a junction, as things to point at and change.
import ./junction { Junction, Movement, Name, StopLine, User }
import ./space { Point, Vector }

// What's being drawn.
pub type Shape = stop_line | movement(User, Name?)

// Adds a stop line between the first and last points, or a movement through them all. It returns
// the name that it chose.
pub fn add(edit drawn: Junction, shape: Shape, points: [Point]) -> Name {
  require points.size > 0

  match shape {
    :stop_line => {
      name = drawn.free_name("S")
      drawn.stop_lines.push(StopLine { name, ends: [points[0], points[points.size - 1]] })
      name
    }
    :movement(user, stop_line) => {
      name = drawn.free_name(user.prefix)
      drawn.movements.push(Movement.new(name, user, stop_line, points))
      name
    }
  }
}

pub fn stop_line_near(drawn: Junction, place: Point, reach: F64) -> Name? {
  nearest = try drawn.stop_lines.min_by(line => distance_to_line(place.vector(), line))
  if distance_to_line(place.vector(), nearest) <= reach { nearest.name } else { none }
}

fn distance_to_line(place: Vector, line: StopLine) -> F64 {
  distance_to_piece(place, line.ends[0].vector(), line.ends[1].vector())
}

fn distance_to_piece(place: Vector, from: Vector, to: Vector) -> F64 {
  piece = to - from
  share = if from == to { 0.0 } else { (place - from).dot(piece) / piece.length_squared() }
  (place - from.mix(to, share.clamp(0.0, 1.0))).length()
}
