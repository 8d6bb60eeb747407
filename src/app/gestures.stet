// Edits that take several keys: sketching a new thing, and carrying one to another place.
part of app

// The points that have been set so far. The cursor is the next one.
pub data Sketch { shape: Shape, points: List<Point> }

// What a thing is held by.
pub type Grip = whole | point(Size) | new_bend(Bend)

// A thing, or one of its points, that follows the cursor. Each move is worked out afresh from the
// plan, so passing over another path on the way doesn't disturb a stage.
pub data Carry { thing: Thing, grip: Grip, from: Point, preview: Frozen<Plan> }

pub type Gesture = idle | sketching(Sketch) | carrying(Carry)

pub fn App.pick_up_thing(edit self) {
  handle = @needs_selection() else return
  @carry_to(handle.thing, :whole, @camera.cursor, @camera.cursor)
}

pub fn App.pick_up_point(edit self) {
  handle = @needs_selection() else return
  @select(handle)
  @carry_to(handle.thing, :point(handle.point), @camera.cursor, @camera.cursor)
}

// Bends the selected path at the cursor, and picks up the bend.
pub fn App.add_bend(edit self) {
  handle = @needs_selection() else return
  :movement(i) = handle.thing else return @warn("A stop line can't be bent.")
  added = Bend.new(@plan, i, @camera.cursor)
  @carry_to(handle.thing, :new_bend(added), added.place(), added.place())
}

// Starts a carry or goes on with one, or else says why the thing can't go there.
fn App.carry_to(edit self, thing: Thing, take grip: Grip, from: Point, to: Point) {
  (east, north) = (to.x - from.x, to.y - from.y)
  (moved, held): (Junction?, Size?) = match grip {
    :whole => (things.moved(@plan.junction, thing, none, east, north), none)
    :point(index) => (things.moved(@plan.junction, thing, index, east, north), index)
    :new_bend(added) => added.put(to)
  }

  drawn = moved else return @warn("That's the edge of the sheet.")
  preview = Frozen.of(Plan.of(drawn) catch fault { return @warn(fault.message()) })
  @notice = Notice.of_edit(@plan.value, preview.value)
  (@gesture, @camera.cursor) = (:carrying(Carry { thing, grip, from, preview }), to)
  if held is some(point) { @selected = Handle { thing, point } }
}

pub fn App.start_stop_line(edit self) { @start_sketch(:stop_line) }

pub fn App.start_movement(edit self, user: User) {
  if user is :pedestrian { return @start_sketch(:movement(user, none)) }

  if things.stop_line_near(@plan.junction, @camera.cursor, @reach()) is some(line) {
    @start_sketch(:movement(user, line))
  } else {
    @warn("A {user.title} starts at a stop line. Put the cursor on one, or draw one with s.")
  }
}

fn App.start_sketch(edit self, shape: Shape) {
  @gesture = :sketching(Sketch { shape, points: [@camera.cursor] })
  (@selected, @notice) = (none, :nothing)
}

// The points so far, and the cursor if it has left the last of them.
pub fn Sketch.points_to(self, cursor: Point) -> List<Point> {
  if @points.last() == cursor { @points } else { @points + [cursor] }
}

pub fn App.set_bend(edit self) {
  if edit @gesture is :sketching(sketch) { sketch.points = sketch.points_to(@camera.cursor) }
}

// Taking back the first point gives up the sketch.
pub fn App.take_back_point(edit self) {
  if edit @gesture is :sketching(sketch) {
    _ = sketch.points.pop()
    if sketch.points.is_empty() { @cancel_gesture() }
  }
}

// A sketch that's refused stays open, to be corrected.
pub fn App.finish_gesture(edit self) {
  match @gesture {
    :idle => {}
    :sketching(sketch) => {
      var drawn = @plan.junction
      added = things.add(edit drawn, sketch.shape, sketch.points_to(@camera.cursor))
      if @commit_or_warn(drawn, "Drew {things.name(drawn, added.thing)}.") {
        (@gesture, @selected) = (:idle, added)
      }
    }
    :carrying(carry) => {
      @commit(carry.preview, "Moved {things.name(@plan.junction, carry.thing)}.")
      @gesture = :idle
    }
  }
}

pub fn App.cancel_gesture(edit self) {
  back = if @gesture is :carrying(carry) { carry.from } else { @camera.cursor }
  (@gesture, @notice) = (:idle, :nothing)
  @move_cursor_to(back)
}
