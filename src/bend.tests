import ./app { App }
import ./desk { Desk }
import ./helpers { at, curve_through, example, first_junction_keys, nearest_point, two_roads }
import ./junction { StopLine }
import ./model { Corners, Proportions }
import ./things { Handle }

// Of a path's length. A stop line that's below 0 has drawn the path back.
type Percent = Int where -100 <= it <= 90
type Degrees = Int where -60 <= it <= 60
type Centimetres = Int where -100 <= it <= 100

// Where a stop line crosses a path. It reaches 3 m to the right, and at least 2 cm to the left.
data Crossing { percent: Percent, slant: Degrees, left: u8 }

// None if such a junction would be refused.
fn car_path(points: [Point], crossing: Crossing) -> Plan? {
  whole = try Curve.through(points)
  (place, heading) = whole.at(whole.length() * F64(crossing.percent) / 100.0)
  angle = F64(crossing.slant).to_radians()
  arm = heading.perpendicular().rotate(Vector { x: angle.cos(), y: angle.sin() })
  ends = [-3.0, 0.02 + F64(crossing.left) / 100.0].map(far => nearest_point(place + arm * far))
  Plan.of(Junction {
    stop_lines: [StopLine { name: "S1", ends: [ends[0], ends[1]] }],
    movements: [Movement.new("C1", :car, "S1", points)],
  }) catch _ {
    none
  }
}

fn crosswalk(points: [Point]) -> Plan? {
  Plan.of(Junction { movements: [Movement.new("P1", :pedestrian, none, points)] }) catch _ { none }
}

fn after_adding_bend(before: Plan, cursor: Point) -> App {
  var state = App.new(before)
  (state.selected, state.camera.cursor) = (Handle { thing: :movement(0), point: 0 }, cursor)
  state.add_bend()
  state
}

fn expect_no_doubling(state: App, heading: Vector) {
  bent = state.shown().junction.movements[0].points
  for i in 1..bent.size {
    expect (bent[i].vector() - bent[i - 1].vector()).dot(heading) > -1e-6
  }
}

// README.md's first junction, once S1 is at x = -10, with the cursor on C1 at (-5, 2.5).
fn with_path_drawn_back() -> Desk {
  Desk.new(Junction {}, "{first_junction_keys}\tmHH\rg-5\t2.5\r")
}

fn Desk.first_path(self) -> List<Point> { @state.plan.junction.movements[0].points }

// From the first movement to the second, and back.
fn Desk.pauses(self) -> (Int?, Int?) { (@state.plan.seconds(0, 1), @state.plan.seconds(1, 0)) }

test "i bends a path, and x straightens it again" {
  var desk = Desk.new(two_roads(), "llli")
  expect desk.screen.contains("Put the cursor on something first")
  desk.press("hhhilll\r")
  expect desk.state.plan.junction.movements[1].points == [at(0, -10), at(3, 5), at(0, 20)]
  desk.press("x")
  expect desk.state.plan.junction == two_roads()
  desk.press("\tx")
  expect desk.screen.contains("It needs both of its points.")
}

test "Esc takes away a bend that wasn't put down" {
  desk = Desk.new(two_roads(), "kilK\x1b")
  expect desk.state.plan.junction == two_roads() and desk.screen.contains("C2: car path")
}

test "with the cursor just past a path's end, a bend starts out at that end" {
  var desk = Desk.new(Junction {}, "{first_junction_keys}g20.3\t2.5\ri")
  expect desk.state.camera.cursor == at(20, 2.5)
  desk.press("g10\t7.5\r\r")
  expect desk.first_path() == [at(0, 2.5), at(10, 7.5), at(20, 2.5)] and desk.pauses() == (5, 7)
}

test "a path that's cut short keeps its first point, unless the bend would make it miss its line" {
  (y, first, pauses): (Metres, Point, (Int?, Int?)) =
    each((4.5, at(0, 2.5), (3, 6)), (12.5, at(5, 2.5), (5, 8)))
  desk = Desk.new(Junction {}, "{first_junction_keys}\tmg5\r\rg10\t2.5\rig10\t{y}\r\r")
  expect desk.first_path() == [first, at(10, y), at(20, 2.5)] and desk.pauses() == pauses
}

test "a path bends where its stop line drew it back, in one edit" {
  var desk = with_path_drawn_back()
  straight = desk.state.plan.junction
  desk.expect_after("ig-5\t12.5\r\r", ["33.8 m long"])
  expect desk.first_path() == [at(-10, 2.5), at(-5, 12.5), at(20, 2.5)] and desk.pauses() == (6, 6)
  desk.press("g20\t2.5\r\rg20\t5\r\r")
  expect desk.pauses() == (7, 6)
  desk.expect_after("uug-5\t2.5\r", ["30.0 m long"])
  expect desk.state.plan.junction == straight and desk.pauses() == (4, 4)
  desk.press("ik")
  expect desk.state.notice is :nothing and desk.state.shown().junction != straight
  desk.press("\x1b")
  expect desk.state.plan.junction == straight
}

test "a bend that's put down at once leaves a drawn-back path straight, and its end free" {
  var desk = with_path_drawn_back()
  desk.expect_after("i\r", ["30.0 m long"])
  expect desk.first_path() == [at(-10, 2.5), at(-5, 2.5), at(20, 2.5)] and desk.pauses() == (4, 4)
  desk.press("g20\t2.5\r\rg20\t3\r\r")
  expect desk.pauses() == (5, 4)
}

test "a bend ahead of a drawn-back path's first point swings it about that, while it can" {
  var desk = with_path_drawn_back()
  desk.press("g5\t2.5\rik")
  expect desk.state.shown().junction.movements[0].points == [at(0, 2.5), at(5, 3), at(20, 2.5)]
  desk.press("K\r")
  expect desk.first_path() == [at(-10, 2.5), at(5, 8), at(20, 2.5)]
  desk.press("ug5\t2.5\riHH\r")
  expect desk.first_path() == [at(-10, 2.5), at(-5, 2.5), at(20, 2.5)]
}

test "a path that was saved doubled back opens with the same pauses" {
  var drawn = copy with_path_drawn_back().state.plan.junction
  drawn.movements[0].points = [at(0, 2.5), at(-5, 2.5), at(20, 2.5)]
  desk = Desk.new(drawn)
  expect desk.state.plan.junction == drawn and desk.pauses() == (4, 4)
}

test "a path that was saved doubled back starts from its stop line once it's bent" {
  var drawn = copy with_path_drawn_back().state.plan.junction
  drawn.movements[0].points = [at(0, 2.5), at(-5, 2.5), at(20, 2.5)]
  desk = Desk.new(drawn, "g5\t2.5\rig5\t7.5\r\r")
  expect desk.first_path() == [at(-10, 2.5), at(-5, 2.5), at(5, 7.5), at(20, 2.5)]
  expect desk.pauses() == (6, 6)
}

test "a bend behind the example's old stop line makes a conflict, and says so" {
  var desk = Desk.new(example(), "\tmg-26\r\r")
  desk.expect_after("g-21\t-5.5\rig-21\t-3.5\r\r", ["B1 is out of stage 1"])
  expect desk.state.plan.seconds(6, 0) == 5 and desk.state.plan.seconds(0, 6) == 4
}

test "a bend can be added wherever a path is drawn, and is one edit" (
  corners: Corners,
  proportions: Proportions,
  crossing: Crossing,
  along: u8,
) {
  before = car_path(proportions.points(corners), crossing) else return
  centre = before.routes[0].band.centre
  cursor = nearest_point(centre.at(centre.length() * (F64(along) + 1.0) / 256.0).0)
  var state = after_adding_bend(before, cursor)
  expect state.gesture is :carrying(_)
  state.finish_gesture()
  held = state.selected else panic("the bend is selected")
  expect state.plan.junction.movements[0].points[held.point] == state.camera.cursor
  expect state.camera.cursor == cursor
    or before.junction.movements[0].points.has(state.camera.cursor)
    or (state.camera.cursor.vector() - centre.points[0]).length() < 0.015
  state.undo()
  expect state.plan.junction == before.junction
}

test "a bend can be added on a corner that a slanted stop line only just cuts, or on a loop" {
  (corners, ends, cursor): (Corners, [Point; 2], Point) = each(
    ([(4, 0), (1, 2), (0, 5), (5, 3)], [at(4.33, 1), at(1.44, 1.87)], at(1.18, 2.2)),
    ([(-4, 5), (4, 5), (1, -2), (-6, -3)], [at(1.06, 1.75), at(0.29, -1.8)], at(0.4, -1.2)),
    ([(4, 4), (1, -3), (-5, 6), (0, 1)], [at(-0.52, 2.92), at(0.78, 0.2)], at(-2.07, 1.95)),
    ([(1, 1), (1, 2), (1, -4), (1, 1)], [at(-2, 1), at(1.02, 1)], at(1, 1)),
  )

  before = Plan.of(Junction {
    stop_lines: [StopLine { name: "S1", ends }],
    movements: [Movement.new("C1", :car, "S1", Proportions.square.points(corners))],
  })

  expect after_adding_bend(before, cursor).gesture is :carrying(_)
}

test "no bend makes a straight path double back, even from beside it or past an end" (
  ends: [(Centimetres, Centimetres); 2],
  middle: Percent?,
  crossing: Crossing?,
  along: u8,
  aside: Centimetres,
) {
  [from, to] = ends.map(((x, y)) => Vector { x: F64(x), y: F64(y) }) else panic("there are two")
  if from == to { return }

  // A middle point that's behind the first is what an older version's bend left.
  var points = [from, to].map(place => nearest_point(place))
  if middle is some(percent) and (percent >= 0 or crossing is not none) {
    points.insert(1, nearest_point(from.mix(to, F64(percent) / 100.0)))
  }

  before =
    (if crossing is some(line) { car_path(points, line) } else { crosswalk(points) }) else return
  (centre, heading) = (before.routes[0].band.centre, curve.unit(to - from))
  share = (F64(along) - 20.0) / 200.0
  cursor = centre.points[0].mix(to, share) + heading.perpendicular() * (F64(aside) / 100.0)
  state = after_adding_bend(before, nearest_point(cursor))
  if state.gesture is :idle {
    expect aside != 0 or not 0.0 < share <= 1.0
  } else {
    expect_no_doubling(state, heading)
  }
}

test "a bend beside the start of a path that's cut just short of a point doesn't double it back" {
  points = [at(4, 0), at(4.1, 0.1), at(5, 1)]
  before = car_path(points, Crossing { percent: 9, slant: 1, left: 0 }) else panic("it crosses")
  expect_no_doubling(after_adding_bend(before, at(3.92, 0.09)), Vector { x: 1.0, y: 1.0 })
}

test "a bend at the stop line of a path that was saved doubled back straightens it" {
  points = [at(0, 0), at(-0.01, 0), at(1, 0)]
  before = car_path(points, Crossing { percent: 0, slant: 0, left: 0 }) else panic("it crosses")
  expect_no_doubling(after_adding_bend(before, at(0, 0.01)), Vector { x: 1.0, y: 0.0 })
}

test "a bend in a straight path can be dragged aside, however far back its stop line is" (
  crossing: Crossing,
  along: u8,
  aside: Centimetres,
) {
  (first, last) = (at(0, 0), at(40, 30))
  before = car_path([first, last], crossing) else panic("the line crosses it")
  start = before.routes[0].band.centre.points[0]
  place = start.mix(last.vector(), 0.1 + F64(along) / 320.0)
  goal = nearest_point(place + Vector { x: -0.6, y: 0.8 } * (F64(aside) / 100.0))

  // A path that runs along its stop line doesn't cross it, so that's rightly refused.
  ends = before.junction.stop_lines[0].ends.map(end => end.vector())
  if curve.unit(ends[1] - ends[0]).cross(goal.vector() - ends[0]).abs() < 0.05 { return }

  var state = after_adding_bend(before, nearest_point(place))
  state.move_cursor_to(goal)
  state.finish_gesture()
  expect state.plan.junction.movements[0].points[1..] == [goal, last]

  // In the stretch that the path gained, it's as if it had been drawn from the line.
  if place.x < 0.0 {
    bent = state.plan.routes[0].band.centre
    expect (bent.points[0] - start).length() < 0.02
    expect bent.length().is_near(curve_through([nearest_point(start), goal, last]).length(), 0.03)
  }
}

test "a bend can be dragged aside just past the very end of a slanted stop line" {
  before = car_path([at(0, 0), at(40, 30)], Crossing { percent: 89, slant: -49, left: 0 })
    else panic("it crosses")
  var state = after_adding_bend(before, at(36.04, 27.03))
  state.move_cursor_to(at(35.86, 27.26))
  expect state.shown().junction.movements[0].points[1] == at(35.86, 27.26)
}
