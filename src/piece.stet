// A straight line or an arc of a circle.
//
// A gentle bend's centre can be too far away for a float to place, so nothing here uses a centre or
// a radius. That also lets one formula serve for both.
import ./space { Vector }

// The most that a piece may turn, in radians. The formulas need less than a right angle.
pub const most_turn = 1.5

// A place on a piece is given as a share of it, from 0 at its start to 1 at its end.
pub data Piece {
  start: Vector,
  // The direction at its start, as a unit vector.
  heading: Vector,
  length: F64,
  // In radians, and positive to the left.
  turn: F64 = 0.0,
}

pub fn Piece.between(from: Vector, to: Vector) -> Piece {
  length = (to - from).length()
  Piece { start: from, heading: (to - from) / length, length }
}

pub fn Piece.is_straight(self) -> Bool { @turn == 0.0 }

pub fn Piece.heading_at(self, share: F64) -> Vector {
  @heading.rotate(Vector { x: (@turn * share).cos(), y: (@turn * share).sin() })
}

pub fn Piece.at(self, share: F64) -> Vector {
  half_turn = @turn * share / 2.0
  if half_turn == 0.0 { return @start + @heading * (@length * share) }

  chord = Vector { x: half_turn.cos(), y: half_turn.sin() }
  @start + @heading.rotate(chord) * (@length * share * chord.y / half_turn)
}

pub fn Piece.part(self, from: F64, to: F64) -> Piece {
  Piece {
    start: @at(from),
    heading: @heading_at(from),
    length: @length * (to - from),
    turn: @turn * (to - from),
  }
}

// The piece that runs alongside, this far to the left. If that's past the centre of the circle,
// its length is negative, and it runs against its heading.
pub fn Piece.beside(self, left: F64) -> Piece {
  Piece { ..self, start: @start + @heading.perpendicular() * left, length: @length - @turn * left }
}

// Its ends, and any places between them where it's furthest north, south, east or west.
pub fn Piece.extremes(self) -> List<Vector> {
  var places: List<Vector> = [@start, @at(1.0)]
  for heading in [Vector { x: 1.0, y: 0.0 }, Vector { x: 0.0, y: 1.0 }] {
    share = @parallel_to(Piece { start: @start, heading, length: 1.0 })
    if 0.0 < share < 1.0 { places.push(@at(share)) }
  }

  places
}

// Take turn × |place - start|² - 2 × length × (how far the place is to the left of the heading).
// That's zero just on this piece's whole circle or line. Returns its value and gradient at a place.
fn Piece.level(self, place: Vector) -> (F64, Vector) {
  (offset, left) = (place - @start, @heading.perpendicular() * @length)
  (offset.dot(offset * @turn - left * 2.0), (offset * @turn - left) * 2.0)
}

// How far along the piece a place is, if the place is on a line that crosses it squarely.
pub fn Piece.distance_along(self, place: Vector) -> F64 {
  (ahead, left) = (@heading.dot(place - @start), @heading.cross(place - @start))

  // The centre of the circle is on all of those lines, and would give 0 / 0 below.
  if @is_straight() or ahead == 0.0 { return ahead.clamp(0.0, @length) }

  turned = (ahead * @turn / (@length - @turn * left)).atan()
  @length * (turned / @turn).clamp(0.0, 1.0)
}

// How far a place is from the piece, along a line that crosses it squarely. That line may pass the
// centre of the circle on its way.
pub fn Piece.distance_aside(self, place: Vector, is_past_centre: Bool) -> F64 {
  (level, gradient) = @level(place)
  both_radii = @length + gradient.length() / 2.0
  (if is_past_centre { both_radii / @turn } else { level / both_radii }).abs()
}

// The share at which this piece runs parallel to the other's whole circle or line, and so is at its
// nearest or furthest. Like a crossing, it may be out of range.
pub fn Piece.parallel_to(self, other: Piece) -> F64 {
  (_, gradient) = other.level(@start)
  slope = -@heading.dot(gradient) / (@heading.cross(gradient) * @turn + 2.0 * other.turn * @length)
  if @is_straight() { slope } else { (slope * @turn).atan() / @turn }
}

// The shares at which this piece meets the other's whole circle or line, in no order. Either may be
// out of range or NaN, so test it. A straight piece also gives a crossing that's past one of its
// ends.
pub fn Piece.crossings(self, other: Piece) -> [F64; 2] {
  // In v = tan(share × turn / 2) / tan(turn / 2), the other's level is zero at a quadratic's roots.
  (level, gradient) = other.level(@start)
  tangent = (@turn / 2.0).tan()
  reach = if @is_straight() { @length / 2.0 } else { @length * tangent / @turn }
  square = level * tangent * tangent
    + 2.0 * reach * (tangent * @heading.cross(gradient) + 2.0 * reach * other.turn)
  half_linear = reach * @heading.dot(gradient)

  // This form of the roots doesn't subtract two numbers that are nearly equal.
  sum = -half_linear - (half_linear * half_linear - square * level).sqrt().copysign(half_linear)
  [@share_at(level / sum, tangent), @share_at(sum / square, tangent)]
}

fn Piece.share_at(self, v: F64, tangent: F64) -> F64 {
  // Most crossings are far off the piece, and an arctangent is slow.
  if @is_straight() or not (-0.01 < v < 1.01) { v } else { 2.0 * (v * tangent).atan() / @turn }
}
