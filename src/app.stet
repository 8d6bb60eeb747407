// The state of the interface, and what the user can do to it. Nothing here knows about keys.
import ./camera { Camera }
import ./junction { Junction, User }
import ./plan { Plan }
import ./space { Point }
import ./things { Shape }

// The points that have been set so far. The cursor is the next one.
pub data Sketch { shape: Shape, points: List<Point> }

pub type Gesture = idle | sketching(Sketch)

pub type Notice = nothing | news(Text) | warning(Text)

pub data App {
  plan: Frozen<Plan>,
  camera: Camera = Camera.new(),
  // Only the view knows the screen's size, so it does the fitting.
  wants_fit: Bool = true,
  gesture: Gesture = :idle,
  notice: Notice = :nothing,
}

pub fn App.new(take opened: Plan) -> App { App { plan: Frozen.of(opened) } }

// Makes this the junction, or else says what's wrong with it and returns false.
fn App.commit(edit self, take drawn: Junction, news: Str) -> Bool {
  next = Plan.of(drawn) catch fault {
    @notice = :warning(fault.message())
    return false
  }

  @plan = Frozen.of(next)
  @notice = :news(news)
  true
}

// Keeps the cursor on a picture of this size, and shows the whole junction if that was asked for.
pub fn App.aim_camera(edit self, columns: Size, rows: Size) {
  if replace(edit @wants_fit, false) { @camera.fit(@plan.junction.all_points(), columns, rows) }
  @camera.follow_cursor(columns, rows)
}

// How near the cursor has to be to something to point at it, in metres.
fn App.reach(self) -> F64 { 2.0 * space.to_float(@camera.step()) }

pub fn App.start_stop_line(edit self) { @start_sketch(:stop_line) }

pub fn App.start_movement(edit self, user: User) {
  if user is :pedestrian { return @start_sketch(:movement(user, none)) }

  if things.stop_line_near(@plan.junction, @camera.cursor, @reach()) is some(line) {
    @start_sketch(:movement(user, line))
  } else {
    @notice =
      :warning("A {user.title} starts at a stop line. Put the cursor on one, or draw one with s.")
  }
}

fn App.start_sketch(edit self, shape: Shape) {
  @gesture = :sketching(Sketch { shape, points: [@camera.cursor] })
  @notice = :nothing
}

// The points so far, and the cursor if it has left the last of them.
pub fn Sketch.points_to(self, cursor: Point) -> List<Point> {
  if @points.last() == cursor { @points } else { @points + [cursor] }
}

pub fn App.set_bend(edit self) {
  if edit @gesture is :sketching(sketch) { sketch.points = sketch.points_to(@camera.cursor) }
}

// Taking back the first point gives up the sketch.
pub fn App.take_back_point(edit self) {
  if edit @gesture is :sketching(sketch) {
    _ = sketch.points.pop()
    if sketch.points.is_empty() { @cancel_gesture() }
  }
}

// A sketch that's refused stays open, to be corrected.
pub fn App.finish_gesture(edit self) {
  :sketching(sketch) = @gesture else return
  var drawn = @plan.junction
  name = things.add(edit drawn, sketch.shape, sketch.points_to(@camera.cursor))
  if @commit(drawn, "Drew {name}.") { @gesture = :idle }
}

pub fn App.cancel_gesture(edit self) { (@gesture, @notice) = (:idle, :nothing) }
