import ./helpers { at, curve_through }
import ./junction
import ./model { Corners, Ground, Model, Proportions }
import ./space { Metres, Point }

fn lane(points: [Point], width: F64) -> Band { Band.new(curve_through(points), width, false) }

// The least and the most that the first band's users have come, at any point of the overlap.
fn extent(first: Band, second: Band) -> (Distance, Distance)? {
  spots = overlap(first, second)
  (try spots.map(spot => spot.first.least).min(), try spots.map(spot => spot.first.most).max())
}

test "two lanes that cross share the ground from edge to edge" {
  (east, north) = (lane([at(0, 0), at(20, 0)], 3.0), lane([at(12, -5), at(12, 9)], 2.0))
  expect extent(east, north) == (11, 13) and extent(north, east) == (3.5, 6.5)
}

test "lanes side by side overlap by their widths, though their centre lines never meet" {
  east = lane([at(0, 0), at(20, 0)], 3.0)
  expect extent(east, lane([at(5, 2.99), at(9, 2.99)], 3.0)) == (5, 9)
  expect extent(east, lane([at(5, 3), at(9, 3)], 3.0)) is none
}

test "slanting lanes that only touch don't overlap, even far from the origin" {
  slanting = lane([at(9000, 9000), at(9040, 9030)], 5.0)
  expect extent(slanting, lane([at(8997, 9004), at(9037, 9034)], 5.0)) is none
  expect extent(slanting, lane([at(8997, 9004), at(9037, 9034)], 5.01)) == (0, 50)
}

test "a band ends square" {
  east = lane([at(0, 0), at(20, 0)], 3.0)
  expect extent(east, lane([at(21, -5), at(21, 5)], 2.0)) is none
  expect extent(east, lane([at(20.99, -5), at(20.99, 5)], 2.0)) == (19.99, 20)
}

test "a crosswalk is entered from whichever kerb is worse" {
  crosswalk = Band.new(curve_through([at(0, 0), at(0, 12)]), 4.0, true)
  expect extent(crosswalk, lane([at(-9, 9.5), at(9, 9.5)], 3.0)) == (1, 11)
}

test "a path that turns on the spot covers the ground that it swings over" {
  // The corner at (10, 0) has 5 m of room, so the path turns round at (5, 0).
  there_and_back = lane([at(0, 0), at(10, 0), at(0, 0), at(-5, 0)], 4.0)
  expect extent(there_and_back, lane([at(7.9, -5), at(7.9, 5)], 2.0)) == (5, 5)
}

type Width = Int where 1 <= it <= 5
type Sample { corners: Corners, proportions: Proportions, width: Width, is_two_way: Bool }

// A band, and its model.
type Twin { band: Band, exact: Ground }

fn Twin.new(points: [Point], width: F64, is_two_way: Bool) -> Twin? {
  Twin {
    band: Band.new(try Curve.through(points), width, is_two_way),
    exact: Ground { centre: try Model.through(points), width, is_two_way },
  }
}

fn Sample.twin(self) -> Twin? {
  Twin.new(@proportions.points(@corners), F64(@width), @is_two_way)
}

fn Sample.straight_twin(self) -> Twin? {
  Twin.new(@proportions.points(@corners)[..2], F64(@width), @is_two_way)
}

fn metres(distance: Distance) -> F64 { F64(distance.units) / 1000.0 }

fn expect_no_worse_place(first: Twin, second: Twin) {
  var places = first.exact.rim() + second.exact.rim()
  for column in -15..15 {
    for row in -15..15 {
      places.push(Vector { x: F64(column) * 0.57 + 0.043, y: F64(row) * 0.57 + 0.013 })
    }
  }

  spots = overlap(first.band, second.band)
  limits = [0.1, 0.5, 1.0, 2.0, 10.0].map(ratio => {
    scores = spots.map(spot => metres(spot.first.most) - ratio * metres(spot.second.least))
    (ratio, scores.max_by(score => score) else -F64.infinity())
  })

  for place in places {
    for clearing in first.exact.distances_to(place, -1e-5) {
      for arriving in second.exact.distances_to(place, -1e-5) {
        for (ratio, worst) in limits { expect clearing - ratio * arriving <= worst + 2e-5 }
      }
    }
  }
}

test "no shared place is worse than the worst spot, at any speeds" (one: Sample, other: Sample) {
  expect_no_worse_place(one.twin() else return, other.twin() else return)
}

test "a worst point between two spots is allowed for, to a fraction of a millimetre" {
  // The straight lane's left edge runs along y = 1, through a turn about (0, 6).
  straight = lane([at(-1, 0), at(7, 0)], 2.0)
  spots = overlap(lane([at(0, 0), at(6, 0), at(6, 6)], 4.0), straight)
    .filter(spot => spot.place.y.is_near(1.0, 1e-6))
  for centimetres in 1..600 {
    x = F64(centimetres) / 100.0
    (clearing, arriving) = (6.0 * x.atan2(5.0), x + 1.0)

    // At this ratio of the speeds, x is the worst point on that edge.
    ratio = 30.0 / (25.0 + x * x)
    expect spots.any(spot => {
      metres(spot.first.most) - ratio * metres(spot.second.least)
        >= clearing - ratio * arriving - 2e-6
    })
  }
}

// Each end of the reach may be out by `limit`, but only towards the longer pause.
fn Twin.is_reached(self, place: Vector, reach: Reach, limit: F64) -> Bool {
  (least, most) = (metres(reach.least), metres(reach.most))
  @exact.covers_between(place, least - 1e-5, least + limit)
    and @exact.covers_between(place, most - limit, most + 1e-5)
}

fn expect_true_spots(first: Twin, second: Twin) {
  spots = overlap(first.band, second.band)
  expect spots.is_empty() == overlap(second.band, first.band).is_empty()
  for spot in spots {
    // These are the limits in README.md.
    is_on_bend = first.exact.bends_at(spot.place) or second.exact.bends_at(spot.place)
    limit = if is_on_bend { 0.002 } else { 0.001 }
    expect first.is_reached(spot.place, spot.first, limit)
    expect second.is_reached(spot.place, spot.second, limit)
  }
}

test "every spot is on both bands, at the distances given" (one: Sample, other: Sample) {
  expect_true_spots(one.twin() else return, other.twin() else return)
}

test "between two straight paths, every distance is within a millimetre" (
  one: Sample,
  other: Sample,
) {
  expect_true_spots(one.straight_twin() else return, other.straight_twin() else return)
}

// At this width the second band only touches the first, and 2 cm more makes them overlap by 1 cm.
fn expect_to_touch(first: Band, points: [Point], width: F64) {
  (touching, wider) = (lane(points, width), lane(points, width + 0.02))
  expect overlap(first, touching).is_empty() and overlap(touching, first).is_empty()
  expect not overlap(first, wider).is_empty() and not overlap(wider, first).is_empty()
}

type Run = Int where 1 <= it <= 300
type Rise = Int where -12 <= it <= 12 and it != 0
type Count = Int where 1 <= it <= 40
type Offset = Int where -8000 <= it <= 8000

// The path turns by 2 atan(rise / run), and is `aside` × run centimetres outside the one with an
// `aside` of 0. These angles put all of their points on whole centimetres.
fn turning(run: Run, rise: Rise, leg: Int, aside: Int, origin: (Offset, Offset)) -> List<Point> {
  (corner, side) = (leg + aside * rise.abs(), -aside * run * rise.sign())
  steps = corner.ceil_div(run * run + rise * rise)
  end = (corner + steps * (run * run - rise * rise), side + steps * 2 * run * rise)
  [(0, side), (corner, side), end].map(
    ((x, y)) => at(Metres.units(100 * origin.0 + x), Metres.units(100 * origin.1 + y))
  )
}

test "lanes that turn about one centre touch, at any angle and anywhere on the sheet" (
  run: Run,
  rise: Rise,
  leg: Count,
  apart: Count,
  origin: (Offset, Offset),
  is_oncoming: Bool,
) {
  // The inner lane is no wider than its circle, so that it doesn't reach past the centre.
  gap = F64(apart * run) / 100.0
  width = min(gap, F64(leg * run) / F64(rise.abs()))
  var outer = turning(run, rise, 100 * leg, apart, origin)
  if is_oncoming { outer.reverse() }
  expect_to_touch(lane(turning(run, rise, 100 * leg, 0, origin), width), outer, 2.0 * gap - width)
}

type Percent = Int where 10 <= it <= 90

// Lays a straight path along the outside of a path with one corner, and widens it until they touch.
fn expect_tangent_to_touch(points: [Point], percent: Percent, width: Width) {
  exact = Model.through(points) else return
  [(centre, radius)] = exact.circles() else return
  (place, heading) = exact.at(exact.length() * F64(percent) / 100.0)
  reach = F64(width) / 2.0
  if radius < reach or not (place - centre).length().is_near(radius, 1e-9) { return }

  // Rounding its ends moves the line a little, so the gap is measured afterwards.
  middle = place + (place - centre) * ((reach + 1.0) / radius)
  ends = [middle - heading * 3000.0, middle + heading * 3000.0].map(end => {
    at(
      Metres.units((end.x * 100.0).to_int_clamped()),
      Metres.units((end.y * 100.0).to_int_clamped()),
    )
  })

  along = curve.unit(ends[1].vector() - ends[0].vector())
  away = along.perpendicular() * along.cross(centre - ends[0].vector()).sign()
  (start, end) = (exact.at(0.0), exact.at(exact.length()))

  // If that tilts it past the heading of a leg, it's nearest to the end of that leg.
  nearest: List<Vector> = if along.cross(start.1) * along.cross(end.1) < 0.0 {
    [centre - away * (radius + reach)]
  } else {
    [start.0 - away * reach, end.0 - away * reach]
  }

  gap = nearest.map(near => (near - ends[0].vector()).dot(away)).min_by(gap => gap) else return
  expect_to_touch(lane(points, F64(width)), ends, 2.0 * gap)
}

test "a straight path touches the outside of any bend, at any place on it" (
  corners: Corners,
  proportions: Proportions,
  percent: Percent,
  width: Width,
) {
  expect_tangent_to_touch(proportions.points(corners)[..3], percent, width)
}

test "a straight path touches a bend where its arc ends, and runs along its leg" {
  expect_tangent_to_touch([at(10, 0.04), at(5, 0.02), at(-30, 0)], 25, 1)
}

test "bands of any size, anywhere on the sheet, give distances that are on them" (
  one: [Point; 3],
  other: [Point; 4],
  widths: [junction.Width; 2],
) {
  first = Band.new(Curve.through(one) else return, space.to_float(widths[0]), true)
  second = Band.new(Curve.through(other) else return, space.to_float(widths[1]), false)
  for spot in overlap(first, second) {
    expect metres(spot.first.most) <= first.length + 0.001
      and metres(spot.second.most) <= second.length + 0.001
  }
}
