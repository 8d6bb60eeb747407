import ./helpers { at, curve_through }
import ./junction
import ./space { Point }

fn lane(points: [Point], width: F64) -> Band { Band.new(curve_through(points), width, false) }

// The least and the most that the first band's users have come, at any point of the overlap.
fn extent(first: Band, second: Band) -> (Distance, Distance)? {
  spots = overlap(first, second)
  (try spots.map(spot => spot.first.least).min(), try spots.map(spot => spot.first.most).max())
}

test "two lanes that cross share the ground from edge to edge" {
  (east, north) = (lane([at(0, 0), at(20, 0)], 3.0), lane([at(12, -5), at(12, 9)], 2.0))
  expect extent(east, north) == (11, 13) and extent(north, east) == (3.5, 6.5)
}

test "lanes side by side overlap by their widths, though their centre lines never meet" {
  east = lane([at(0, 0), at(20, 0)], 3.0)
  expect extent(east, lane([at(5, 2.99), at(9, 2.99)], 3.0)) == (5, 9)
  expect extent(east, lane([at(5, 3), at(9, 3)], 3.0)) is none
}

test "slanting lanes that only touch don't overlap, even far from the origin" {
  slanting = lane([at(9000, 9000), at(9040, 9030)], 5.0)
  expect extent(slanting, lane([at(8997, 9004), at(9037, 9034)], 5.0)) is none
  expect extent(slanting, lane([at(8997, 9004), at(9037, 9034)], 5.01)) == (0, 50)
}

test "a band ends square" {
  east = lane([at(0, 0), at(20, 0)], 3.0)
  expect extent(east, lane([at(21, -5), at(21, 5)], 2.0)) is none
  expect extent(east, lane([at(20.99, -5), at(20.99, 5)], 2.0)) == (19.99, 20)
}

test "a crosswalk is entered from whichever kerb is worse" {
  crosswalk = Band.new(curve_through([at(0, 0), at(0, 12)]), 4.0, true)
  expect extent(crosswalk, lane([at(-9, 9.5), at(9, 9.5)], 3.0)) == (1, 11)
}

test "a path that turns on the spot covers the ground that it swings over" {
  // The corner at (10, 0) has 5 m of room, so the path turns round at (5, 0).
  there_and_back = lane([at(0, 0), at(10, 0), at(0, 0), at(-5, 0)], 4.0)
  expect extent(there_and_back, lane([at(7.9, -5), at(7.9, 5)], 2.0)) == (5, 5)
}

// The model: every distance along a band at which it covers a place, if it were wider all round by
// `margin`. It knows nothing of tiles.
fn distances_to(band: Band, place: Vector, margin: F64) -> List<F64> {
  var found = List<F64>(), travelled = 0.0
  (points, radius) = (band.centre.points, band.width / 2.0 + margin)
  for i in 1..points.size {
    (piece, offset) = (points[i] - points[i - 1], place - points[i - 1])
    (along, aside) = (offset.dot(piece) / piece.length(), offset.cross(piece) / piece.length())
    if -margin <= along <= piece.length() + margin and aside.abs() <= radius {
      found.push(travelled + along)
    }

    if i > 1 and offset.length() <= radius and along <= margin {
      before = points[i - 1] - points[i - 2]
      if offset.dot(before) / before.length() >= -margin { found.push(travelled) }
    }

    travelled += piece.length()
  }

  if band.is_two_way { found + found.map(distance => travelled - distance) } else { found }
}

// Small, so that bands often overlap, touch and double back.
type Grid = Int where -6 <= it <= 6
type Width = Int where 1 <= it <= 5
type Sample { start: (Grid, Grid), rest: [(Grid, Grid); 3], width: Width, is_two_way: Bool }

fn Sample.band(self) -> Band? {
  var points: List<Point> = [at(space.Metres(@start.0), space.Metres(@start.1))]
  for (x, y) in @rest { points.push(at(space.Metres(x), space.Metres(y))) }
  Band.new(try Curve.through(points), F64(@width), @is_two_way)
}

fn metres(distance: Distance) -> F64 { F64(distance.units) / 1000.0 }

test "no shared place is worse than the worst spot, at any speeds" (one: Sample, other: Sample) {
  (first, second) = (one.band() else return, other.band() else return)
  spots = overlap(first, second)
  for ratio in [0.1, 1.0, 10.0] {
    scores = spots.map(spot => metres(spot.first.most) - ratio * metres(spot.second.least))
    worst = scores.max_by(score => score) else -F64.infinity()
    for column in -15..15 {
      for row in -15..15 {
        place = Vector { x: F64(column) * 0.57 + ratio / 23.0, y: F64(row) * 0.57 + 0.013 }
        for clearing in distances_to(first, place, -1e-5) {
          for arriving in distances_to(second, place, -1e-5) {
            expect clearing - ratio * arriving <= worst + 1e-4
          }
        }
      }
    }
  }
}

fn is_reached(band: Band, place: Vector, reach: Reach) -> Bool {
  found = distances_to(band, place, band.width * 0.002)
  [reach.least, reach.most].all(
    distance => found.any(each => each.is_near(metres(distance), 0.0011))
  )
}

test "every spot is on both bands, at the distances given" (one: Sample, other: Sample) {
  (first, second) = (one.band() else return, other.band() else return)
  spots = overlap(first, second)
  expect spots.is_empty() == overlap(second, first).is_empty()
  for spot in spots {
    expect is_reached(first, spot.place, spot.first) and is_reached(second, spot.place, spot.second)
  }
}

test "bands of any size, anywhere on the sheet, give distances that are on them" (
  one: [Point; 3],
  other: [Point; 4],
  widths: [junction.Width; 2],
) {
  first = Band.new(Curve.through(one) else return, space.to_float(widths[0]), true)
  second = Band.new(Curve.through(other) else return, space.to_float(widths[1]), false)
  for spot in overlap(first, second) {
    expect metres(spot.first.most) <= first.length + 0.001
      and metres(spot.second.most) <= second.length + 0.001
  }
}
