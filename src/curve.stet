// The centre line of a path: straight pieces, and arcs of circles between them.
import ./piece { Piece }
import ./space { Point, Vector }

// In metres. Anything shorter has no length to speak of.
const shortest_curve = 0.0001

// In metres. A shorter piece is only what the rounding of floats has left over.
const shortest_piece = 1e-7

// How far a crossing may be off the end of a piece or a line, as a share of its length. This is
// only for the rounding of floats.
const slack = 1e-9

// An arc is drawn as chords that stray from it by at most this many metres, and that each turn by
// at most this many radians, so that a wide stroke along them is smooth too.
const chord_gap = 0.0005
const chord_turn = 0.02

pub type Curve {
  // Each starts where the one before it ends, and with the same heading.
  pub readonly pieces: List<Piece>,
  // A chain of chords, to draw and to point at. Work out everything else from the pieces.
  pub readonly points: List<Vector>,
} where pieces.size >= 1 and points.size >= 2

// Returns none if it would have no length.
fn Curve.of(parts: [Piece]) -> Curve? {
  if parts.sum(part => part.length) < shortest_curve { return none }

  // A path that doubles back turns on the spot, except at an end, which is cut square.
  first = try parts.find_where(part => part.length >= shortest_piece)
  last = try parts.find_last_where(part => part.length >= shortest_piece)
  pieces =
    parts[first..last + 1].filter(part => part.length >= shortest_piece or not part.is_straight())

  var points: List<Vector> = [parts[0].start]
  for part in pieces {
    if part.length < shortest_piece { continue }
    for_gap = (part.length * part.turn.abs() / (8.0 * chord_gap)).sqrt()
    chords = max(for_gap, part.turn.abs() / chord_turn).ceil().to_int_clamped(1)
    for i in 1..=chords { points.push(part.at(F64(i) / F64(chords))) }
  }

  Curve { pieces, points }
}

// Runs from the first point to the last, and rounds the corner at each of the others with the
// widest arc that there's room for. Returns none if it would have no length.
pub fn Curve.through(points: [Point]) -> Curve? {
  var corners = copy points
  corners.dedup()

  // `used` is how much of a leg the corner before it took.
  var parts = List<Piece>(), used = 0.0
  for i in 1..corners.size {
    leg = centimetres(corners[i - 1], corners[i])
    (heading, length) = (unit(leg), leg.length() / 100.0)
    start = corners[i - 1].vector() + heading * used
    if i == corners.size - 1 {
      parts.push(Piece { start, heading, length: length - used })
      break
    }

    // A leg between two corners gives half of its length to each.
    next = centimetres(corners[i], corners[i + 1])
    room_back = length * if i == 1 { 1.0 } else { 0.5 }
    room_ahead = next.length() / 100.0 * if i == corners.size - 2 { 1.0 } else { 0.5 }
    reach = min(room_back, room_ahead)
    straight = Piece { start, heading, length: length - used - reach }
    parts.push(straight)
    parts.append(arc(straight.at(1.0), heading, angle_between(leg, next), reach))
    used = reach
  }

  Curve.of(parts)
}

// Floats hold these whole numbers exactly, so points in a row make a turn of exactly 0.
fn centimetres(from: Point, to: Point) -> Vector {
  Vector { x: F64((to.x - from.x).units), y: F64((to.y - from.y).units) }
}

// The circular arc that touches both legs of a corner at `reach` from it.
fn arc(start: Vector, heading: Vector, turn: F64, reach: F64) -> List<Piece> {
  length = if turn == 0.0 { 2.0 * reach } else { reach * turn / (turn / 2.0).tan() }
  whole = Piece { start, heading, length, turn }
  count = (turn.abs() / piece.most_turn).ceil().to_int_clamped(1)
  List.filled_by(count, i => whole.part(F64(i) / F64(count), F64(i + 1) / F64(count)))
}

// Returns the part from where the curve first crosses this line. If the line is behind the curve's
// start, the curve is drawn straight back to it. Returns none if the line is missed.
pub fn Curve.beyond(self, line_from: Vector, line_to: Vector) -> Curve? {
  line = Piece.between(line_from, line_to)

  // Only a straight piece can be drawn back, so one is put before an arc.
  var parts = copy @pieces
  first = @pieces[0]
  if not first.is_straight() {
    parts.insert(0, Piece.between(first.start - first.heading, first.start))
  }

  for i, part in parts {
    shares = part.crossings(line).filter(share => {
      along_line = (part.at(share) - line.start).dot(line.heading) / line.length
      share <= 1.0 + slack
        and (i == 0 or share >= -slack)
        and -slack <= along_line <= 1.0 + slack
        and part.heading_at(share).cross(line.heading).abs() > slack
    })

    if shares.min_by(share => share) is some(share) {
      var kept: List<Piece> = [part.part(share, 1.0)]
      kept.extend(parts[i + 1..])
      return Curve.of(kept)
    }
  }

  none
}

pub fn Curve.length(self) -> F64 { @pieces.sum(part => part.length) }

// How far a place is from the curve as it's drawn.
pub fn Curve.distance_to(self, place: Vector) -> F64 {
  var least = F64.infinity()
  for i in 1..@points.size {
    least = min(least, space.distance_to_segment(place, @points[i - 1], @points[i]))
  }

  least
}

// The place at this distance along the curve, or else its end, and the direction there. A negative
// distance is straight back from its start.
pub fn Curve.at(self, distance: F64) -> (Vector, Vector) {
  first = @pieces[0]
  if distance < 0.0 {
    return (first.start + first.heading * distance, first.heading)
  }

  var left = distance, i = 0
  while left > @pieces[i].length and i < @pieces.size - 1 {
    left -= @pieces[i].length
    i += 1
  }

  share = min(left / @pieces[i].length, 1.0)
  (@pieces[i].at(share), @pieces[i].heading_at(share))
}

pub fn unit(direction: Vector) -> Vector { direction / direction.length() }

// In radians, and positive for a turn to the left.
pub fn angle_between(from: Vector, to: Vector) -> F64 { from.cross(to).atan2(from.dot(to)) }
