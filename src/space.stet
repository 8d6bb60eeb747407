// Places on the ground. x runs east and y runs north, in metres.
import vectors { Vec2 }

pub type Metres = Decimal(2)

// Within this range, a float places a point to far better than a micrometre.
pub type Coordinate = Metres where -10_000 <= it <= 10_000

// A place that the user chose, to the centimetre.
pub data Point { x: Coordinate, y: Coordinate }

// A place or a direction that was worked out.
pub type Vector = Vec2<F64>

pub const origin = Point { x: 0, y: 0 }

pub fn to_float(length: Metres) -> F64 { F64(length.units) / 100.0 }

pub fn Point.vector(self) -> Vector { Vector { x: to_float(@x), y: to_float(@y) } }

// Returns none if that's off the edge of the sheet.
pub fn Point.moved(self, east: Metres, north: Metres) -> Point? {
  Point { x: try Coordinate.of(@x + east), y: try Coordinate.of(@y + north) }
}

// How far a place is from the straight line between two others.
pub fn distance_to_segment(place: Vector, from: Vector, to: Vector) -> F64 {
  along = to - from
  share = if from == to { 0.0 } else { (place - from).dot(along) / along.length_squared() }
  (place - from.mix(to, share.clamp(0.0, 1.0))).length()
}

expect origin.moved(1.5, -2) == Point { x: 1.5, y: -2 }
expect Point { x: 10_000, y: 0 }.moved(0.01, 0) is none
