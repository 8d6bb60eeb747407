// The centre line of a path, as a chain of short straight pieces.
import ./space { Point, Vector }

// An arc is cut into pieces that each turn by about this many radians, which is 5°.
const turn_per_piece = 0.0873

// In metres. A shorter piece wouldn't have a direction that can be relied on.
const shortest_piece = 0.0001

// How far a crossing may be off the end of a piece or a line, as a share of its length. This is
// only for the rounding of floats.
const slack = 1e-9

pub type Curve { pub readonly points: List<Vector> } where points.size >= 2

// Leaves out each point that's on top of the one before it. Returns none if only one is left.
fn Curve.of(places: [Vector]) -> Curve? {
  var points = List<Vector>()
  for place in places {
    if points.last() is some(last) and (place - last).length() < shortest_piece { continue }
    points.push(place)
  }

  if points.size >= 2 { Curve { points } } else { none }
}

// Runs from the first point to the last, and rounds the corner at each of the others with the
// widest arc that there's room for. Returns none if it would have no length.
pub fn Curve.through(points: [Point]) -> Curve? {
  corners = (try Curve.of(points.map(point => point.vector()))).points
  last = corners.size - 1
  var places: List<Vector> = [corners[0]]
  for i in 1..last {
    (back, ahead) = (corners[i - 1] - corners[i], corners[i + 1] - corners[i])

    // A leg between two corners gives half of its length to each.
    room_back = back.length() * if i == 1 { 1.0 } else { 0.5 }
    room_ahead = ahead.length() * if i == last - 1 { 1.0 } else { 0.5 }
    places.append(arc(corners[i], unit(back), unit(ahead), min(room_back, room_ahead)))
  }

  places.push(corners[last])
  Curve.of(places)
}

// The circular arc that touches both legs of a corner at `reach` from it.
fn arc(corner: Vector, back: Vector, ahead: Vector, reach: F64) -> List<Vector> {
  turn = angle_between(-back, ahead).abs()
  pieces = (turn / turn_per_piece).ceil().to_int_clamped(1)

  // With this weight on the corner, a rational Bézier curve is an arc of a circle.
  weight = (turn / 2.0).cos()
  List.filled_by(pieces + 1, piece => {
    t = F64(piece) / F64(pieces)
    (start, middle, end) = ((1.0 - t) * (1.0 - t), 2.0 * t * (1.0 - t) * weight, t * t)
    corner + (back * start + ahead * end) * (reach / (start + middle + end))
  })
}

// Returns the part from where the curve first crosses this line. If the line is behind the curve's
// start, the curve is drawn straight back to it. Returns none if the line is missed.
pub fn Curve.beyond(self, line_from: Vector, line_to: Vector) -> Curve? {
  line = line_to - line_from
  for i in 1..@points.size {
    (start, piece) = (@points[i - 1], @points[i] - @points[i - 1])
    slant = piece.cross(line)
    if slant.abs() <= slack * piece.length() * line.length() { continue }

    along_piece = (line_from - start).cross(line) / slant
    along_line = (line_from - start).cross(piece) / slant
    is_on_piece = along_piece <= 1.0 + slack and (i == 1 or along_piece >= -slack)
    if is_on_piece and -slack <= along_line <= 1.0 + slack {
      var places: List<Vector> = [start + piece * along_piece]
      places.extend(@points[i..])
      return Curve.of(places)
    }
  }

  none
}

pub fn Curve.length(self) -> F64 {
  var total = 0.0
  for i in 1..@points.size { total += (@points[i] - @points[i - 1]).length() }
  total
}

// The place at this distance along the curve, or else its end, and the direction there.
pub fn Curve.at(self, distance: F64) -> (Vector, Vector) {
  var left = distance, i = 1
  loop {
    piece = @points[i] - @points[i - 1]
    if left <= piece.length() or i == @points.size - 1 {
      return (@points[i - 1] + unit(piece) * min(left, piece.length()), unit(piece))
    }

    left -= piece.length()
    i += 1
  }
}

pub fn unit(direction: Vector) -> Vector { direction / direction.length() }

// In radians, and positive for a turn to the left.
pub fn angle_between(from: Vector, to: Vector) -> F64 { from.cross(to).atan2(from.dot(to)) }
