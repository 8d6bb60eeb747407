// The ground that a path covers at its full width, and where two of those overlap.
//
// A band is cut into tiles, one for each piece of its centre line. The worst point of what two
// tiles share is always on its rim. Between two rectangles it's a corner, and otherwise the rim is
// followed closely enough that no point of it is worse than a spot that's listed.
import ./curve { Curve }
import ./pause { Distance }
import ./piece { Piece }
import ./space { Vector }

// In metres. Floats can't tell an overlap that's thinner than this from two edges that touch.
const hair = 1e-6

// In metres. On a bend, a spot's distance is widened by up to this much, so that it also stands for
// the rim on the way to the next spot.
const most_doubt = 0.001

pub data Bounds { low: Vector, high: Vector }

// What a bar as wide as the path passes over, if it's carried squarely along one piece. That's a
// rectangle or a part of a ring. On a tight turn, the bar's inner end swings past the centre.
pub type Tile {
  pub readonly bounds: Bounds,
  centre: Piece,
  half_width: F64,
  distance_at_start: F64,
  path_length: F64,
  end: Vector,
  heading_at_end: Vector,
  // Anticlockwise, if it's a rectangle.
  corners: [Vector; 4],
  edges: List<Edge>,
}

// A side or an end of a tile. The distance along the path rises evenly on a side, by `rise` in all.
type Edge { line: Piece, bounds: Bounds, distance_at_start: F64, rise: F64 }

// Its ends are cut square.
pub type Band {
  pub readonly centre: Curve,
  pub readonly width: F64,
  pub readonly length: F64,
  // Users set out from both ends, as they do on a crosswalk.
  pub readonly is_two_way: Bool,
  pub readonly bounds: Bounds,
  pub readonly tiles: List<Tile>,
}
  // Every piece of the centre line has its tile, at the full width.
  claim @tiles.size == @centre.pieces.size
  claim every i, tile in @tiles {
    identical(tile.centre, @centre.pieces[i]) and identical(tile.half_width, @width / 2.0)
  }

// How far a user has come on reaching a point, rounded outwards to a millimetre.
pub data Reach { least: Distance, most: Distance }

// A point on the rim of the ground that two bands share.
pub data Spot { place: Vector, first: Reach, second: Reach }

// A point on an edge, with its distances along the edge's own path and along the other. The second
// may be out by `doubt`.
type Station { place: Vector, own: F64, other: F64, doubt: F64 = 0.0 }

pub fn Spot.swapped(self) -> Spot {
  claim result.first == @second and result.second == @first and identical(result.place, @place)

  Spot { ..self, first: @second, second: @first }
}

pub fn Bounds.of(places: [Vector]) -> Bounds {
  require places.size > 0

  var low = places[0], high = places[0]
  for place in places { (low, high) = (low.min(place), high.max(place)) }
  Bounds { low, high }
}

fn Bounds.meets(self, other: Bounds) -> Bool {
  @low.x <= other.high.x
    and other.low.x <= @high.x
    and @low.y <= other.high.y
    and other.low.y <= @high.y
}

fn Edge.new(line: Piece, distance_at_start: F64, rise: F64) -> Edge {
  // The margin keeps an edge that lies along another tile's from being passed over.
  (tight, margin) = (Bounds.of(line.extremes()), Vector { x: hair, y: hair })
  bounds = Bounds { low: tight.low - margin, high: tight.high + margin }
  Edge { line, bounds, distance_at_start, rise }
}

fn Edge.is_end(self) -> Bool { @rise == 0.0 and @line.is_straight() }

fn Tile.new(centre: Piece, half_width: F64, distance_at_start: F64, path_length: F64) -> Tile {
  (right, left) = (centre.beside(-half_width), centre.beside(half_width))
  corners = [right.start, right.at(1.0), left.at(1.0), left.start]
  var edges = [right, left].map(side => Edge.new(side, distance_at_start, centre.length))

  // Ends that cross at the centre of a tight turn are cut there, where the tile has no width.
  pivot = right.length / (right.length - left.length)
  for (from, to, along) in [
    (corners[0], corners[3], 0.0),
    (corners[1], corners[2], centre.length),
  ] {
    end = Piece.between(from, to)
    parts: List<Piece> = if 0.0 < pivot < 1.0 {
      [end.part(0.0, pivot), end.part(pivot, 1.0)]
    } else {
      [end]
    }

    for part in parts { edges.push(Edge.new(part, distance_at_start + along, 0.0)) }
  }

  Tile {
    bounds: Bounds.of(right.extremes() + left.extremes()),
    centre,
    half_width,
    distance_at_start,
    path_length,
    end: centre.at(1.0),
    heading_at_end: centre.heading_at(1.0),
    corners,
    edges,
  }
}

// The place has to be at least `depth` inside. By default, one that's on an edge counts.
pub fn Tile.covers(self, place: Vector, depth: F64 = -1e-9) -> Bool {
  past_start = (place - @centre.start).dot(@centre.heading)
  before_end = (@end - place).dot(@heading_at_end)
  is_between = past_start >= depth and before_end >= depth
  is_past_centre = past_start <= -depth and before_end <= -depth
  (is_between or is_past_centre)
    and @centre.distance_aside(place, not is_between) <= @half_width - depth
}

fn Tile.distance_to(self, place: Vector) -> F64 {
  @distance_at_start + @centre.distance_along(place)
}

pub fn Band.new(take centre: Curve, width: F64, is_two_way: Bool) -> Band {
  claim identical(result.centre, old centre) and identical(result.width, width)
  claim result.is_two_way == is_two_way

  length = centre.length()
  var tiles = List<Tile>(), travelled = 0.0
  for part in centre.pieces {
    tiles.push(Tile.new(part, width / 2.0, travelled, length))
    travelled += part.length
  }

  bounds = Bounds.of(tiles.flat_map(tile => [tile.bounds.low, tile.bounds.high]))
  Band { centre, width, length, is_two_way, bounds, tiles }
}

// Returns spots for all the ground that both bands cover, so none if they're apart or just touch. A
// place on the inside of a bend may be at several distances, and is listed with each.
pub fn overlap(first: Band, second: Band) -> List<Spot> {
  var spots = List<Spot>()
  for one in first.tiles {
    if not one.bounds.meets(second.bounds) { continue }
    for other in second.tiles {
      if not one.bounds.meets(other.bounds) { continue }
      if one.centre.is_straight() and other.centre.is_straight() {
        for place in shared_polygon(one, other) {
          spots.push(Spot {
            place,
            first: first.reach(one.distance_to(place)),
            second: second.reach(other.distance_to(place)),
          })
        }

        continue
      }

      for at in rim_within(one, other) {
        spots.push(Spot {
          place: at.place,
          first: first.reach(at.own),
          second: second.reach(at.other, at.doubt),
        })
      }

      for at in rim_within(other, one) {
        spots.push(Spot {
          place: at.place,
          first: first.reach(at.other, at.doubt),
          second: second.reach(at.own),
        })
      }
    }
  }

  spots
}

// Follows the stretches of one tile's edges that border on ground that it shares with the other.
fn rim_within(own: Tile, other: Tile) -> List<Station> {
  var stations = List<Station>()
  for edge in own.edges {
    if not edge.bounds.meets(other.bounds) { continue }
    cuts = edge.cuts(other)
    for i in 1..cuts.size {
      (from, to) = (cuts[i - 1], cuts[i])
      if edge.borders_on_both((from + to) / 2.0, own, other) {
        stations.push(edge.station(from, other))
        edge.follow(from, to, edge.station(to, other), other, edit stations)
      }
    }
  }

  stations
}

// Sorted shares from 0 to 1. From one to the next, the edge is all in the tile or all out of it,
// and a graph of the distance along the tile's path curves just one way.
fn Edge.cuts(self, tile: Tile) -> List<F64> {
  var cuts: List<F64> = [0.0, 1.0, @line.parallel_to(tile.centre)]
  for other in tile.edges {
    if not @bounds.meets(other.bounds) { continue }
    cuts.extend(@line.crossings(other.line))

    // Cutting where the two may graze keeps that point from being the middle of a stretch. Sides
    // are parallel to the centre line, so they have that cut already.
    if other.is_end() { cuts.push(@line.parallel_to(other.line)) }
  }

  cuts.retain(share => 0.0 <= share <= 1.0)
  cuts.sort_by(share => share)
  cuts
}

// This looks a hair to each side, since a point on the edge can't tell overlapping from touching.
fn Edge.borders_on_both(self, share: F64, own: Tile, other: Tile) -> Bool {
  place = @line.at(share)
  if not other.covers(place, -hair) { return false }

  step = @line.heading_at(share).perpendicular() * hair
  [place + step, place - step].any(
    near => own.covers(near, hair / 2.0) and other.covers(near, hair / 2.0)
  )
}

fn Edge.station(self, share: F64, other: Tile) -> Station {
  place = @line.at(share)
  Station { place, own: @distance_at_start + @rise * share, other: other.distance_to(place) }
}

// Adds stations up to `end`, which is at the share `to`. The last one so far is at `from`.
fn Edge.follow(self, from: F64, to: F64, end: Station, other: Tile, edit stations: List<Station>) {
  // Along a tile's end, one distance stays the same and the other only rises or only falls.
  if @is_end() or (@line.length * (to - from)).abs() < hair { return stations.push(end) }

  // A graph that curves one way strays from its chord by at most twice what it does in the middle.
  (half, start) = ((from + to) / 2.0, stations[stations.size - 1])
  middle = @station(half, other)
  doubt = (start.other + end.other - 2.0 * middle.other).abs()

  // A distance that's widened has to stay on the path.
  room = min(min(start.other, end.other), other.path_length - max(start.other, end.other))
  if doubt <= min(most_doubt, room + hair / 2.0) {
    stations[stations.size - 1].doubt = max(start.doubt, doubt)
    stations.push(Station { ..end, doubt })
  } else {
    @follow(from, half, middle, other, edit stations)
    @follow(half, to, end, other, edit stations)
  }
}

fn shared_polygon(one: Tile, other: Tile) -> List<Vector> {
  var polygon = copy one.corners[..]
  for i in 0..4 {
    polygon = left_part(polygon, other.corners[i], other.corners[(i + 1) % 4])
  }

  if is_thicker_than_a_hair(polygon) { polygon } else { [] }
}

// The part of a convex polygon that's to the left of a line.
fn left_part(polygon: [Vector], from: Vector, to: Vector) -> List<Vector> {
  var kept = List<Vector>()
  for i, corner in polygon {
    next = polygon[(i + 1) % polygon.size]
    (here, there) = ((to - from).cross(corner - from), (to - from).cross(next - from))
    if here >= 0.0 { kept.push(corner) }
    if (here >= 0.0) != (there >= 0.0) { kept.push(corner.mix(next, here / (here - there))) }
  }

  kept
}

fn is_thicker_than_a_hair(polygon: [Vector]) -> Bool {
  var twice_area = 0.0, perimeter = 0.0
  for i, corner in polygon {
    next = polygon[(i + 1) % polygon.size]
    twice_area += (corner - polygon[0]).cross(next - polygon[0])
    perimeter += (next - corner).length()
  }

  twice_area > hair * perimeter
}

fn Band.reach(self, forward: F64, doubt: F64 = 0.0) -> Reach {
  backward = if @is_two_way { @length - forward } else { forward }
  Reach {
    least: millimetres(((min(forward, backward) - doubt + hair) * 1000.0).floor()),
    most: millimetres(((max(forward, backward) + doubt - hair) * 1000.0).ceil()),
  }
}

fn millimetres(count: F64) -> Distance {
  Distance.units(count.to_int(0, 10_000_000_000_000) else panic("a tile is part of its path"))
}
