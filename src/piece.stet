// A straight line or an arc of a circle.
//
// A gentle bend's centre can be too far away for a float to place, so nothing here uses a centre or
// a radius. That also lets one formula serve for both.
import arrays
import ./space { Vector }

// The most that a piece may turn, in radians. The formulas need less than a right angle.
pub const most_turn = 1.0

// A place on a piece is given as a share of it, from 0 at its start to 1 at its end.
pub data Piece {
  start: Vector,
  // The direction at its start, as a unit vector.
  heading: Vector,
  length: F64,
  // In radians, and positive to the left.
  turn: F64 = 0.0,
}

pub fn Piece.between(from: Vector, to: Vector) -> Piece {
  length = (to - from).length()
  Piece { start: from, heading: (to - from) / length, length }
}

pub fn Piece.is_straight(self) -> Bool { @turn == 0.0 }

pub fn Piece.heading_at(self, share: F64) -> Vector {
  @heading.rotate(Vector { x: (@turn * share).cos(), y: (@turn * share).sin() })
}

pub fn Piece.at(self, share: F64) -> Vector {
  half_turn = @turn * share / 2.0
  if half_turn == 0.0 { return @start + @heading * (@length * share) }

  chord = Vector { x: half_turn.cos(), y: half_turn.sin() }
  @start + @heading.rotate(chord) * (@length * share * chord.y / half_turn)
}

pub fn Piece.part(self, from: F64, to: F64) -> Piece {
  Piece {
    start: @at(from),
    heading: @heading_at(from),
    length: @length * (to - from),
    turn: @turn * (to - from),
  }
}

// The distance from either end to where the tangents at the two ends meet.
fn Piece.reach(self) -> F64 {
  if @is_straight() { @length / 2.0 } else { @length * (@turn / 2.0).tan() / @turn }
}

// Take turn × |place - start|² - 2 × length × (how far the place is to the left of the heading).
// That's zero just on this piece's whole circle or line. Returns its value and gradient at a place.
fn Piece.level(self, place: Vector) -> (F64, Vector) {
  (offset, left) = (place - @start, @heading.perpendicular() * @length)
  (offset.dot(offset * @turn - left * 2.0), (offset * @turn - left) * 2.0)
}

// The shares at which this piece's whole circle or line meets the other's, in no order. One is NaN
// or infinite if there's no such place, so test that it's in the range that you want.
pub fn Piece.crossings(self, other: Piece) -> [F64; 2] {
  // In v = tan(share × turn / 2) / tan(turn / 2), the other's level is zero at a quadratic's roots.
  (level, gradient) = other.level(@start)
  (tangent, reach) = ((@turn / 2.0).tan(), @reach())
  square = level * tangent * tangent
    + 2.0 * reach * (tangent * @heading.cross(gradient) + 2.0 * reach * other.turn)
  half_linear = reach * @heading.dot(gradient)

  // This form of the roots doesn't subtract two numbers that are nearly equal.
  sum = -half_linear - (half_linear * half_linear - square * level).sqrt().copysign(half_linear)
  arrays.map([level / sum, sum / square], v => {
    if @is_straight() { v } else { 2.0 * (v * tangent).atan() / @turn }
  })
}
