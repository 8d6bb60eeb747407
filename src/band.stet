// The ground that a path covers at its full width, and where two of those overlap.
//
// A band is cut into convex tiles, on each of which the distance along the path is linear. So the
// worst point of an overlap is always a corner of what two tiles share, and nothing is sampled.
import ./curve { Curve, angle_between, unit }
import ./pause { Distance }
import ./space { Vector }

// In metres. Floats can't tell an overlap that's thinner than this from two edges that touch.
const hair = 1e-6

// The most that one wedge turns, in radians. Its corner is outside the true arc by 0.4% of the
// radius, so a band is never narrower than it's drawn.
const turn_per_wedge = 0.175

pub data Bounds { low: Vector, high: Vector }

// A rectangle along a piece of the centre line, or a wedge that fills the outside of a bend.
pub type Tile {
  // Anticlockwise.
  pub readonly corners: [Vector; 4],
  pub readonly bounds: Bounds,
  start: Vector,
  distance_at_start: F64,
  // This is zero for a wedge, all of which is at one distance.
  direction: Vector,
}

// Its ends are cut square.
pub type Band {
  pub readonly centre: Curve,
  pub readonly width: F64,
  pub readonly length: F64,
  // Users set out from both ends, as they do on a crosswalk.
  pub readonly is_two_way: Bool,
  pub readonly bounds: Bounds,
  pub readonly tiles: List<Tile>,
}

// How far a user has come on reaching a point, rounded outwards to a millimetre.
pub data Reach { least: Distance, most: Distance }

// A corner of the ground that two bands share.
pub data Spot { place: Vector, first: Reach, second: Reach }

pub fn Bounds.of(places: [Vector]) -> Bounds {
  require places.size > 0

  var low = places[0], high = places[0]
  for place in places { (low, high) = (low.min(place), high.max(place)) }
  Bounds { low, high }
}

fn Bounds.meets(self, other: Bounds) -> Bool {
  @low.x <= other.high.x
    and other.low.x <= @high.x
    and @low.y <= other.high.y
    and other.low.y <= @high.y
}

fn Tile.new(
  corners: [Vector; 4],
  start: Vector,
  distance_at_start: F64,
  direction: Vector,
) -> Tile {
  Tile { corners, bounds: Bounds.of(corners), start, distance_at_start, direction }
}

pub fn Tile.covers(self, place: Vector) -> Bool {
  for i, corner in @corners {
    if (@corners[(i + 1) % 4] - corner).cross(place - corner) < -1e-9 { return false }
  }

  true
}

pub fn Band.new(take centre: Curve, width: F64, is_two_way: Bool) -> Band {
  var tiles = List<Tile>(), length = 0.0
  for i in 1..centre.points.size {
    (from, to) = (centre.points[i - 1], centre.points[i])
    direction = unit(to - from)
    if i > 1 {
      tiles.append(wedges(from, length, unit(from - centre.points[i - 2]), direction, width / 2.0))
    }

    left = direction.perpendicular() * (width / 2.0)
    tiles.push(Tile.new([from - left, to - left, to + left, from + left], from, length, direction))
    length += (to - from).length()
  }

  bounds = Bounds.of(tiles.flat_map(tile => copy tile.corners[..]))
  Band { centre, width, length, is_two_way, bounds, tiles }
}

// Fills the gap that opens between two rectangles where the centre line turns.
fn wedges(pivot: Vector, distance: F64, before: Vector, after: Vector, radius: F64) -> List<Tile> {
  turn = angle_between(before, after)
  if turn.abs() * radius < hair { return [] }

  count = (turn.abs() / turn_per_wedge).ceil().to_int_clamped(1)
  each_turn = turn.abs() / F64(count)
  first_spoke = (if turn > 0.0 { -before } else { after }).perpendicular() * radius
  List.filled_by(count, i => {
    from = rotated(first_spoke, each_turn * F64(i))
    to = rotated(from, each_turn)
    tip = rotated(from, each_turn / 2.0) / (each_turn / 2.0).cos()
    Tile.new([pivot, pivot + from, pivot + tip, pivot + to], pivot, distance, Vector.zero())
  })
}

fn rotated(arm: Vector, angle: F64) -> Vector {
  arm.rotate(Vector { x: angle.cos(), y: angle.sin() })
}

// Returns the corners of all the ground that both bands cover, so none if they're apart or just
// touch. A place on the inside of a bend is at several distances, and is listed with each.
pub fn overlap(first: Band, second: Band) -> List<Spot> {
  var spots = List<Spot>()
  for one in first.tiles {
    if not one.bounds.meets(second.bounds) { continue }
    for other in second.tiles {
      if not one.bounds.meets(other.bounds) { continue }
      for place in shared_polygon(one, other) {
        spots.push(Spot {
          place,
          first: first.reach(one, place),
          second: second.reach(other, place),
        })
      }
    }
  }

  spots
}

fn shared_polygon(one: Tile, other: Tile) -> List<Vector> {
  var polygon = copy one.corners[..]
  for i in 0..4 {
    polygon = left_part(polygon, other.corners[i], other.corners[(i + 1) % 4])
  }

  if is_thicker_than_a_hair(polygon) { polygon } else { [] }
}

// The part of a convex polygon that's to the left of a line.
fn left_part(polygon: [Vector], from: Vector, to: Vector) -> List<Vector> {
  var kept = List<Vector>()
  for i, corner in polygon {
    next = polygon[(i + 1) % polygon.size]
    (here, there) = ((to - from).cross(corner - from), (to - from).cross(next - from))
    if here >= 0.0 { kept.push(corner) }
    if (here >= 0.0) != (there >= 0.0) { kept.push(corner.mix(next, here / (here - there))) }
  }

  kept
}

fn is_thicker_than_a_hair(polygon: [Vector]) -> Bool {
  var twice_area = 0.0, perimeter = 0.0
  for i, corner in polygon {
    next = polygon[(i + 1) % polygon.size]
    twice_area += (corner - polygon[0]).cross(next - polygon[0])
    perimeter += (next - corner).length()
  }

  twice_area > hair * perimeter
}

fn Band.reach(self, tile: Tile, place: Vector) -> Reach {
  forward = tile.distance_at_start + (place - tile.start).dot(tile.direction)
  backward = if @is_two_way { @length - forward } else { forward }
  Reach {
    least: millimetres(((min(forward, backward) + hair) * 1000.0).floor()),
    most: millimetres(((max(forward, backward) - hair) * 1000.0).ceil()),
  }
}

fn millimetres(count: F64) -> Distance {
  Distance.units(count.to_int(0, 10_000_000_000_000) else panic("a tile is part of its path"))
}
