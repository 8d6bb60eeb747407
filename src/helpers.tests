// Short ways to write what several modules' tests need.
import ./curve { Curve }
import ./space { Coordinate, Point }

pub fn at(x: Coordinate, y: Coordinate) -> Point { Point { x, y } }

pub fn curve_through(points: [Point]) -> Curve {
  Curve.through(points) else panic("it has a length")
}
