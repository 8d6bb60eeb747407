// A bend that's being added to a path.
//
// A path starts where it meets its stop line, which needn't be at its first point: the line may
// have cut it short, or drawn it back. So a bend either goes among the points that the path has, or
// the path is *restarted*, as if it had been drawn from where it meets the line.
import ./curve { Curve }
import ./junction { Junction, Movement }
import ./plan { Plan }
import ./space { Metres, Point, Vector, distance_to_segment }

// In metres. Two lengths that are this close differ only by the rounding of floats.
const float_slack = 1e-6

// In metres, the most that a place moves when it's rounded to the centimetre. That's the diagonal
// of a square centimetre, rounded up.
const rounding_slack = 0.015

// The path as it was before the bend.
type OldPath {
  plan: Frozen<Plan>,
  index: Size,
  // The curve from its first point to its last, whatever its stop line does to it.
  curve_through_points: Curve,
}

// One way to give the path a bend: all of its new points, and which of them is the bend.
data Layout { points: List<Point>, bend_index: Size }

// The layouts are best first, and all have the bend at the same place.
pub type Bend { path: OldPath, layouts: List<Layout> } where layouts.size > 0

pub fn Bend.new(shown: Frozen<Plan>, movement: Size, cursor: Point) -> Bend {
  path = OldPath.new(shown, movement)
  layouts = path.layouts_at(cursor) else [path.layout_at_nearest_point(cursor)]
  Bend { path, layouts }
}

// Where it starts out. That's at the cursor if it can be, and otherwise at one of the path's
// points.
pub fn Bend.place(self) -> Point { @layouts[0].bend() }

// The junction with the bend at this place, and the bend's index among its path's points. It uses
// the best layout that the path accepts. If there's none, making a plan of the first will say why.
pub fn Bend.put(self, place: Point) -> (Junction, Size) {
  moved = @layouts.map(layout => layout.with_bend_at(place))
  chosen = moved[moved.find_where(layout => @path.accepts(layout)) else 0]
  var drawn = @path.plan.junction
  drawn.movements[@path.index].points = chosen.points
  (drawn, chosen.bend_index)
}

fn OldPath.new(shown: Frozen<Plan>, index: Size) -> OldPath {
  curve_through_points =
    Curve.through(shown.junction.movements[index].points) else panic("it's in a plan")
  OldPath { plan: shown, index, curve_through_points }
}

fn OldPath.movement(self) -> read Movement { @plan.junction.movements[@index] }

// The curve that's on the screen. A crosswalk's is just the one through its points.
fn OldPath.curve_from_stop_line(self) -> read Curve { @plan.routes[@index].band.centre }

// A bend leaves the other points alone if it can, and the restarts are there for when it's dragged
// too far for that. Returns none if the cursor is on the path but no layout can be drawn, as
// happens on a tight corner at the stop line.
fn OldPath.layouts_at(self, cursor: Point) -> List<Layout>? {
  var restarted = @restarts().map(points => Layout.new(points, @curve_from_stop_line(), cursor))
  best = if @must_restart(cursor) {
    restarted.remove(0)
  } else {
    Layout.new(@movement().points, @curve_through_points, cursor)
  }

  // With the cursor behind the stop line, each restart has the bend at its own first point. It
  // can't stand in for a layout that has the bend somewhere else.
  layouts = [best] + restarted.filter(layout => layout.bend() == best.bend())
  if @passes_through(cursor) and not layouts.any(layout => @can_draw(layout)) { return none }

  layouts
}

// Makes the bend a repeat of the nearest point. Unlike a new point, that doesn't change the curve.
fn OldPath.layout_at_nearest_point(self, cursor: Point) -> Layout {
  layouts = (@restarts() + [@movement().points]).map(points => repeat_nearest(points, cursor))
  layouts.first_where(layout => @can_draw(layout)) else panic("the last is the path as it was")
}

// A path is restarted for a bend in the stretch that it was drawn back by, and for any bend if it
// was saved doubled back.
fn OldPath.must_restart(self, cursor: Point) -> Bool {
  @movement().stop_line is not none
    and (@is_in_gained_stretch(cursor) or @doubles_back(@movement().points))
}

// A path that's drawn back could double back unseen, along the stretch that it gained.
fn OldPath.accepts(self, layout: Layout) -> Bool {
  not (@is_drawn_back() and @doubles_back(layout.points)) and @can_draw(layout)
}

// Whether the path would have some length, and cross its stop line if it has one.
fn OldPath.can_draw(self, layout: Layout) -> Bool {
  _ = @plan.junction.band(Movement { ..@movement(), points: layout.points }) catch _ {
    return false
  }

  true
}

// Whether these points leave the path's first point against the way that its curve sets off.
fn OldPath.doubles_back(self, points: [Point]) -> Bool {
  first = @movement().points[0]
  next = points.first_where(point => point != first) else return false
  (_, heading) = @curve_through_points.at(0.0)
  points[0] == first and (next.vector() - first.vector()).dot(heading) < 0.0
}

fn OldPath.is_drawn_back(self) -> Bool {
  @curve_from_stop_line().length() > @curve_through_points.length() + float_slack
}

// Whether the part of the path that's nearest to the cursor is behind its first point.
fn OldPath.is_in_gained_stretch(self, cursor: Point) -> Bool {
  (from, to) = (@curve_from_stop_line().points[0], @curve_through_points.points[0])
  to_stretch = distance_to_segment(cursor.vector(), from, to)
  to_rest = @curve_through_points.distance_to(cursor.vector())
  @is_drawn_back() and to_stretch <= to_rest + float_slack
}

fn OldPath.passes_through(self, cursor: Point) -> Bool {
  @curve_from_stop_line().distance_to(cursor.vector()) <= rounding_slack
}

// The ways to draw the path from where it meets its stop line, to the centimetre, best first. There
// are several since the best may just miss the end of the line. A crosswalk has none.
fn OldPath.restarts(self) -> List<List<Point>> {
  if @movement().stop_line is none { return [] }

  points = @movement().points
  (start, heading) = @curve_from_stop_line().at(0.0)

  // The stop line has passed some points, and in a path that doubles back, others are behind it.
  var first = 1
    + if @is_drawn_back() { 0 } else { nearest_leg(points.map(point => point.vector()), start) }
  while first < points.size - 1
      and (points[first].vector() - start).dot(heading) <= rounding_slack {
    first += 1
  }

  points_around(start).map(point => [point] + points[first..])
}

// Adds the bend to the leg that's nearest to the cursor. If the cursor is past an end of the
// points' curve, the bend goes at that end, or the path would double back.
fn Layout.new(take points: List<Point>, their_curve: Curve, cursor: Point) -> Layout {
  (place, last) = (cursor.vector(), points.size - 1)
  (backward, forward) = (-their_curve.at(0.0).1, their_curve.at(their_curve.length()).1)
  to_curve = their_curve.distance_to(place)
  (bend_index, bend) = if is_past_end(place - points[0].vector(), backward, to_curve) {
    (1, points[0])
  } else if is_past_end(place - points[last].vector(), forward, to_curve) {
    (last, points[last])
  } else {
    // A restart's first point has been rounded, which mustn't change the leg.
    corners = [their_curve.points[0]] + points[1..].map(point => point.vector())
    (1 + nearest_leg(corners, place), cursor)
  }

  points.insert(bend_index, bend)
  Layout { points, bend_index }
}

fn Layout.bend(self) -> Point { @points[@bend_index] }

fn Layout.with_bend_at(self, place: Point) -> Layout {
  var moved = self
  moved.points[@bend_index] = place
  moved
}

fn repeat_nearest(take points: List<Point>, cursor: Point) -> Layout {
  nearest = points.find_min_by(point => (point.vector() - cursor.vector()).length())
    else panic("a path has two points")
  points.insert(nearest, points[nearest])
  Layout { points, bend_index: max(nearest, 1) }
}

// A loop can pass beyond an end, so that end has to be the nearest part of the curve as well.
fn is_past_end(from_end: Vector, outward: Vector, to_curve: F64) -> Bool {
  // Both the cursor and a restart's first point are rounded to the centimetre.
  slack = 2.0 * rounding_slack
  from_end.dot(outward) > 0.0 and from_end.length() <= to_curve + slack
}

// A repeated point doesn't count as a leg.
fn nearest_leg(corners: [Vector], place: Vector) -> Size {
  distances = List.filled_by(corners.size - 1, leg => {
    (from, to) = (corners[leg], corners[leg + 1])
    if from == to { F64.infinity() } else { distance_to_segment(place, from, to) }
  })

  distances.find_min_by(distance => distance) else panic("a path has two points")
}

// The corners of the square centimetre that a place is in, nearest first.
fn points_around(place: Vector) -> List<Point> {
  (x, y) = (to_centimetres(place.x), to_centimetres(place.y))
  var points = List<Point>()
  for east in [x.floor(), x.ceil()] {
    for north in [y.floor(), y.ceil()] {
      corner = space.origin.moved(
        Metres.units(east.to_int_clamped()),
        Metres.units(north.to_int_clamped()),
      )
      points.push_unique(corner else continue)
    }
  }

  points.sorted_by(point => (point.vector() - place).length())
}

// Four decimals of a centimetre are `float_slack`. Without this rounding, a float's error would put
// a whole centimetre between two.
fn to_centimetres(metres: F64) -> F64 { (metres * 100.0).round_to(4) }

expect to_centimetres(2.3) == 230.0
