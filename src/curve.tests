import math { pi }
import ./helpers { at, curve_through }
import ./model { Corners, Model, Proportions }

// 10 m east, and then a quarter of a circle of radius 10 about (10, 10).
fn left_turn() -> Curve { curve_through([at(0, 0), at(20, 0), at(20, 10)]) }

// The length that's left beyond a stop line that runs north at `x`.
fn length_beyond(x: F64, from_y: F64, to_y: F64) -> F64? {
  left_turn().beyond(Vector { x, y: from_y }, Vector { x, y: to_y })?.length()
}

fn is_about(length: F64?, expected: F64) -> Bool {
  length is some(found) and found.is_near(expected, 0.01)
}

test "a corner becomes an arc of a circle" {
  expect is_about(left_turn().length(), 10.0 + 5.0 * pi)
  for point in left_turn().points[1..] {
    expect (point - Vector { x: 10.0, y: 10.0 }).length().is_near(10.0, 1e-9)
  }
}

test "two corners share the leg between them" {
  u_turn = curve_through([at(0, 0), at(10, 0), at(10, 8), at(0, 8)])
  expect is_about(u_turn.length(), 12.0 + 4.0 * pi)
}

test "repeated points and points in a row change nothing" {
  expect is_about(curve_through([at(0, 0), at(0, 0), at(3, 4), at(6, 8), at(6, 8)]).length(), 10.0)
  expect Curve.through([at(1, 1), at(1, 1)]) is none and Curve.through([]) is none
}

test "a stop line cuts a curve short, or draws it back, and doesn't bend it" {
  expect is_about(length_beyond(0.0, -2.0, 2.0), 10.0 + 5.0 * pi)
  expect is_about(length_beyond(-3.0, -2.0, 2.0), 13.0 + 5.0 * pi)
  expect is_about(length_beyond(10.0, 2.0, 0.0), 5.0 * pi)
  expect is_about(length_beyond(15.0, -2.0, 2.0), 10.0 * pi / 3.0)
}

test "a stop line that's beside the curve, along it or at its very end is missed" {
  expect length_beyond(0.0, 0.01, 2.0) is none and length_beyond(25.0, -20.0, 20.0) is none
  straight = curve_through([at(0, 0), at(9, 0)])
  expect straight.beyond(at(1, 0).vector(), at(2, 0).vector()) is none
  expect straight.beyond(at(9, -1).vector(), at(9, 1).vector()) is none
}

test "any curve joins its first and last points, and is no longer than its legs" (
  points: List<Point>,
) {
  found = Curve.through(points) else return
  var legs = 0.0
  for i in 1..points.size {
    legs += (points[i].vector() - points[i - 1].vector()).length()
  }

  expect found.length() <= legs + 1e-6 and found.points[0] == points[0].vector()
  expect (found.points[found.points.size - 1] - points[points.size - 1].vector()).length() < 0.0001
}

test "any curve runs where the model's circles do, and so does its drawing" (
  corners: Corners,
  proportions: Proportions,
) {
  points = proportions.points(corners)
  expect (Curve.through(points) is none) == (Model.through(points) is none)
  (found, exact) = (Curve.through(points) else return, Model.through(points) else return)
  expect found.length().is_near(exact.length(), 1e-6)
  for step in -5..50 {
    distance = exact.length() * (F64(step) + 0.3719) / 50.0
    ((place, heading), (exact_place, exact_heading)) = (found.at(distance), exact.at(distance))
    expect (place - exact_place).length() < 1e-6 and (heading - exact_heading).length() < 1e-6
  }

  for i in 1..found.points.size {
    middle = found.points[i - 1].mix(found.points[i], 0.5)
    expect not exact.distances_to(middle, 0.001, 1e-6).is_empty()
  }
}

// Of a path's length. A negative one is behind its start.
type Percent = Int where -100 <= it <= 99
type Degrees = Int where -80 <= it <= 80

test "a stop line starts any curve just where it crosses the model, heading the same way" (
  corners: Corners,
  proportions: Proportions,
  percent: Percent,
  slant: Degrees,
) {
  points = proportions.points(corners)
  (drawn, exact) = (Curve.through(points) else return, Model.through(points) else return)
  distance = exact.length() * (F64(percent) + 0.3719) / 100.0
  (place, heading) = exact.at(distance)
  angle = F64(slant).to_radians()
  arm = heading.perpendicular().rotate(Vector { x: angle.cos(), y: angle.sin() }) * 1e-5
  found = drawn.beyond(place - arm, place + arm) else panic("the line is across the path")

  // A path that passes this place twice starts at the first time.
  start = exact.length() - found.length()
  expect start < distance + 1e-6 and (exact.at(start).0 - place).length() < 2e-5
  for step in 0..10 {
    along = found.length() * F64(step) / 10.37
    ((there, ahead), (exact_there, exact_ahead)) = (found.at(along), exact.at(start + along))
    expect (there - exact_there).length() < 1e-6 and (ahead - exact_ahead).length() < 1e-4
  }
}
