// A bend that's being added to a path.
//
// A path starts where it meets its stop line, which needn't be at its first point. So there are two
// ways to add a bend: among the points that the path has, or to the path as if it had been drawn
// from where it starts now.
import ./curve { Curve }
import ./junction { Junction, Movement }
import ./plan { Plan }
import ./space { Metres, Point, Vector, distance_to_piece }

// In metres, the most that a place is moved by the rounding of floats, or to the centimetre.
const float_slack = 1e-6
const rounding_slack = 0.015

// A path's points, with the new bend at `index`.
data Bent { points: List<Point>, index: Size }

// Wherever the bend is dragged, the first of these ways that the path can follow is used.
pub type Bend { movement: Size, is_drawn_back: Bool, ways: List<Bent> } where ways.size > 0

pub fn Bend.new(shown: Plan, movement: Size, cursor: Point) -> Bend {
  (path, centre) = (shown.junction.movements[movement], shown.routes[movement].band.centre)
  whole = Curve.through(path.points) else panic("it's in a plan")
  is_drawn_back = centre.length() > whole.length() + float_slack
  from_stretch = distance_to_piece(cursor.vector(), centre.points[0], whole.points[0])
  is_in_stretch = is_drawn_back and from_stretch <= whole.distance_to(cursor.vector()) + float_slack

  var ways = List<Bent>()
  if path.stop_line is none or not (is_in_stretch or sets_off_backwards(path.points, whole)) {
    ways.push(insert(path.points, whole, cursor))
  }

  var redrawn = List<List<Point>>()
  if path.stop_line is not none { redrawn = restarts(path.points, centre, is_drawn_back) }
  for points in redrawn { ways.push(insert(points, centre, cursor)) }

  // A restart is no use for a bend in a part that the stop line has cut off.
  place = ways[0].place()
  ways.retain(way => way.place() == place)

  // In a tight corner at the stop line, any new point may spoil the path. A repeated one never
  // does.
  is_on_path = centre.distance_to(cursor.vector()) <= rounding_slack
  if is_on_path and not ways.any(way => way.can_be_drawn(shown.junction, movement)) {
    repeats = (redrawn + [path.points]).map(points => repeat_nearest(points, cursor))
    ways = [
      repeats.first_where(way => way.can_be_drawn(shown.junction, movement))
        else panic("the last is the path as it is"),
    ]
  }

  Bend { movement, is_drawn_back, ways }
}

// Where it starts out. That's at the cursor if it can be, and otherwise at one of the path's
// points.
pub fn Bend.place(self) -> Point { @ways[0].place() }

// The junction with the bend at this place, and the bend's index among its path's points.
pub fn Bend.put(self, drawn: Junction, place: Point) -> (Junction, Size) {
  path = drawn.movements[@movement]
  whole = Curve.through(path.points) else panic("it's in a plan")
  ways = @ways.map(way => way.moved_to(place))
  usable = ways.find_where(way => {
    is_doubled =
      @is_drawn_back and way.points[0] == path.points[0] and sets_off_backwards(way.points, whole)
    not is_doubled and way.can_be_drawn(drawn, @movement)
  })

  // If there's none, making a plan of the first will say why.
  bent = ways[usable else 0]
  var changed = drawn
  changed.movements[@movement].points = bent.points
  (changed, bent.index)
}

fn Bent.place(self) -> Point { @points[@index] }

fn Bent.moved_to(self, place: Point) -> Bent {
  var moved = self
  moved.points[@index] = place
  moved
}

fn Bent.can_be_drawn(self, drawn: Junction, movement: Size) -> Bool {
  _ = drawn.band(Movement { ..drawn.movements[movement], points: @points }) catch _ { return false }
  true
}

// The ways to draw a path from where its centre line now starts, to the centimetre, best first.
// There are several since the best may just miss the end of the stop line.
fn restarts(points: [Point], centre: Curve, is_drawn_back: Bool) -> List<List<Point>> {
  (start, heading) = centre.at(0.0)

  // The stop line has passed some points, and in a path that doubles back, others are behind it.
  var first = 1
    + if is_drawn_back { 0 } else { nearest_leg(points.map(point => point.vector()), start) }
  while first < points.size - 1
      and (points[first].vector() - start).dot(heading) <= rounding_slack {
    first += 1
  }

  points_around(start).map(point => [point] + points[first..])
}

// Adds a point in the leg that's nearest to it. One that's past an end of the path's `course` goes
// at that end, or the path would double back.
fn insert(take points: List<Point>, course: Curve, cursor: Point) -> Bent {
  (place, last) = (cursor.vector(), points.size - 1)
  (index, bend) = if is_past(place, points[0], -course.at(0.0).1, course) {
    (1, points[0])
  } else if is_past(place, points[last], course.at(course.length()).1, course) {
    (last, points[last])
  } else {
    // The first point may have been rounded, which mustn't change the leg.
    (1 + nearest_leg([course.points[0]] + points[1..].map(point => point.vector()), place), cursor)
  }

  points.insert(index, bend)
  Bent { points, index }
}

fn repeat_nearest(take points: List<Point>, cursor: Point) -> Bent {
  nearest = points.find_min_by(point => (point.vector() - cursor.vector()).length())
    else panic("a path has two points")
  points.insert(nearest, points[nearest])
  Bent { points, index: max(nearest, 1) }
}

// A loop can pass beyond an end, so that end has to be the nearest part of the course as well.
fn is_past(place: Vector, end: Point, outward: Vector, course: Curve) -> Bool {
  offset = place - end.vector()
  offset.dot(outward) > 0.0 and offset.length() <= course.distance_to(place) + 2.0 * rounding_slack
}

// A repeated point doesn't count as a leg.
fn nearest_leg(corners: [Vector], place: Vector) -> Size {
  distances = List.filled_by(corners.size - 1, leg => {
    (from, to) = (corners[leg], corners[leg + 1])
    if from == to { F64.infinity() } else { distance_to_piece(place, from, to) }
  })

  distances.find_min_by(distance => distance) else panic("a path has two points")
}

// The corners of the square centimetre that a place is in, nearest first.
fn points_around(place: Vector) -> List<Point> {
  (x, y) = ((place.x * 100.0).round_to(4), (place.y * 100.0).round_to(4))
  var points = List<Point>()
  for east in [x.floor(), x.ceil()] {
    for north in [y.floor(), y.ceil()] {
      corner = space.origin.moved(
        Metres.units(east.to_int_clamped()),
        Metres.units(north.to_int_clamped()),
      )
      points.push_unique(corner else continue)
    }
  }

  points.sorted_by(point => (point.vector() - place).length())
}

// Whether the first leg runs against the heading that `course` starts with. Such a path doubles
// back where that can't be seen.
fn sets_off_backwards(points: [Point], course: Curve) -> Bool {
  next = points.first_where(point => point != points[0]) else return false
  (next.vector() - points[0].vector()).dot(course.at(0.0).1) < 0.0
}
