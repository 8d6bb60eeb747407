// The state of the interface, and what the user can do to it. Nothing here knows about keys.
part app/edits, app/forms, app/staging

import ./bend { Bend }
import ./camera { Camera }
import ./form { Form, Invalid }
import ./grid { Cell }
import ./history { History }
import ./junction { Fault, Junction, Name, Stage, User }
import ./notice { Notice }
import ./plan { Change, Plan }
import ./space { Point }
import ./things { Handle, Shape, Thing }

// The points that have been set so far. The cursor is the next one.
pub data Sketch { shape: Shape, points: List<Point> }

// What a thing is held by.
pub type Grip = whole | point(Size) | new_bend(Bend)

// A thing, or one of its points, that follows the cursor. Each move is worked out afresh from the
// plan, so passing over another path on the way doesn't disturb a stage.
pub data Carry { thing: Thing, grip: Grip, from: Point, preview: Frozen<Plan> }

pub type Gesture = idle | sketching(Sketch) | carrying(Carry)

pub table Screen | title: Str | key: Char {
  drawing        | "Drawing"  | '1'
  pauses         | "Pauses"   | '2'
  stages         | "Stages"   | '3'
  cycle          | "Cycle"    | '4'
}

pub data App {
  plan: Frozen<Plan>,
  // The plan before the last edit, undo or redo.
  previous: Frozen<Plan>,
  history: History = History.new(),
  screen: Screen = :drawing,
  pause_cell: Cell = Cell { row: 0, column: 1 },
  stage_cell: Cell = Cell {},
  cycle_cell: Cell = Cell {},
  camera: Camera = Camera.new(),
  // Only the view knows the screen's size, so it does the fitting.
  wants_fit: Bool = true,
  selected: Handle? = none,
  gesture: Gesture = :idle,
  form: Form? = none,
  shows_help: Bool = false,
  notice: Notice = :nothing,
  // Unlike a notice, this stays until the junction has been saved.
  save_problem: Text? = none,
  // Only main can write files, so it does the exporting.
  wants_export: Bool = false,
}

// `lengthened` names the stop lines that had to be changed to open the junction.
pub fn App.new(take opened: Plan, lengthened: [Name] = []) -> App {
  frozen = Frozen.of(opened)
  App { plan: frozen, previous: frozen, notice: Notice.of_opening(frozen.value, lengthened) }
}

// The plan as it would be if what's being carried were put down here.
pub fn App.shown(self) -> read Plan {
  if @gesture is :carrying(carry) { carry.preview.value } else { @plan.value }
}

// The pauses that the last edit changed, or that the one under way would.
pub fn App.changes(self) -> List<Change> {
  @shown().changes_since(if @gesture is :carrying(_) { @plan.value } else { @previous.value })
}

fn App.warn(edit self, text: Str) { @notice = :warning(text) }

// Keeps the cursor on a picture of this size, and shows the whole junction if that was asked for.
pub fn App.aim_camera(edit self, columns: Size, rows: Size) {
  if replace(edit @wants_fit, false) { @camera.fit(@plan.junction.all_points(), columns, rows) }
  @camera.follow_cursor(columns, rows)
}

// How near the cursor has to be to something to point at it, in metres.
fn App.reach(self) -> F64 { 2.0 * space.to_float(@camera.step()) }

// The cursor stays where it is if what it's carrying can't follow.
pub fn App.move_cursor_to(edit self, place: Point) {
  match @gesture {
    :idle => @selected = things.handle_near(@plan.value, place, @reach(), @selected?.thing)
    :sketching(_) => {}
    :carrying(carry) => return @carry_to(carry.thing, carry.grip, carry.from, place)
  }

  @camera.cursor = place
}

fn App.select(edit self, handle: Handle) {
  @selected = handle
  @camera.cursor = things.points(@plan.junction, handle.thing)[handle.point]
}

// Goes to the next thing, or with -1 to the one before.
pub fn App.select_next_thing(edit self, step: Int) {
  choices = things.all(@plan.junction)
  if choices.is_empty() { return }

  current = choices.find_where(thing => thing == @selected?.thing) else min(-step, 0)
  @select(Handle { thing: choices[(current + step).floor_mod(choices.size)], point: 0 })
}

pub fn App.select_next_point(edit self) {
  handle = @needs_selection() else return
  count = things.points(@plan.junction, handle.thing).size
  @select(Handle { ..handle, point: (handle.point + 1) % count })
}

// Returns the selection, or says that there's none.
fn App.needs_selection(edit self) -> Handle? {
  if @selected is none { @warn("Put the cursor on something first, or press Tab.") }

  @selected
}

pub fn App.pick_up_thing(edit self) {
  handle = @needs_selection() else return
  @carry_to(handle.thing, :whole, @camera.cursor, @camera.cursor)
}

pub fn App.pick_up_point(edit self) {
  handle = @needs_selection() else return
  @select(handle)
  @carry_to(handle.thing, :point(handle.point), @camera.cursor, @camera.cursor)
}

// Bends the selected path at the cursor, and picks up the bend.
pub fn App.add_bend(edit self) {
  handle = @needs_selection() else return
  :movement(i) = handle.thing else return @warn("A stop line can't be bent.")
  added = Bend.new(@plan, i, @camera.cursor)
  @carry_to(handle.thing, :new_bend(added), added.place(), added.place())
}

pub fn App.remove_point(edit self) {
  handle = @needs_selection() else return
  if handle.thing is :movement(i) and @plan.junction.movements[i].points.size > 2 {
    var drawn = @plan.junction
    _ = drawn.movements[i].points.remove(handle.point)
    if @commit_or_warn(drawn, "Removed a point of {drawn.movements[i].name}.") { @selected = none }
  } else {
    @warn("It needs both of its points. Press d to delete all of it.")
  }
}

pub fn App.remove_thing(edit self) {
  handle = @needs_selection() else return
  var drawn = @plan.junction
  name = things.name(drawn, handle.thing)
  if drawn.movements.first_where(movement => movement.stop_line == name) is some(movement) {
    return @warn("{movement.name} starts at {name}, so delete that first.")
  }

  things.remove(edit drawn, handle.thing)
  if @commit_or_warn(drawn, "Deleted {name}. Press u to undo.") { @selected = none }
}

// Starts a carry or goes on with one, or else says why the thing can't go there.
fn App.carry_to(edit self, thing: Thing, take grip: Grip, from: Point, to: Point) {
  (east, north) = (to.x - from.x, to.y - from.y)
  (moved, held): (Junction?, Size?) = match grip {
    :whole => (things.moved(@plan.junction, thing, none, east, north), none)
    :point(index) => (things.moved(@plan.junction, thing, index, east, north), index)
    :new_bend(added) => added.put(to)
  }

  drawn = moved else return @warn("That's the edge of the sheet.")
  preview = Frozen.of(Plan.of(drawn) catch fault { return @warn(fault.message()) })
  @notice = Notice.of_edit(@plan.value, preview.value)
  (@gesture, @camera.cursor) = (:carrying(Carry { thing, grip, from, preview }), to)
  if held is some(point) { @selected = Handle { thing, point } }
}

pub fn App.start_stop_line(edit self) { @start_sketch(:stop_line) }

pub fn App.start_movement(edit self, user: User) {
  if user is :pedestrian { return @start_sketch(:movement(user, none)) }

  if things.stop_line_near(@plan.junction, @camera.cursor, @reach()) is some(line) {
    @start_sketch(:movement(user, line))
  } else {
    @warn("A {user.title} starts at a stop line. Put the cursor on one, or draw one with s.")
  }
}

fn App.start_sketch(edit self, shape: Shape) {
  @gesture = :sketching(Sketch { shape, points: [@camera.cursor] })
  (@selected, @notice) = (none, :nothing)
}

// The points so far, and the cursor if it has left the last of them.
pub fn Sketch.points_to(self, cursor: Point) -> List<Point> {
  if @points.last() == cursor { @points } else { @points + [cursor] }
}

pub fn App.set_bend(edit self) {
  if edit @gesture is :sketching(sketch) { sketch.points = sketch.points_to(@camera.cursor) }
}

// Taking back the first point gives up the sketch.
pub fn App.take_back_point(edit self) {
  if edit @gesture is :sketching(sketch) {
    _ = sketch.points.pop()
    if sketch.points.is_empty() { @cancel_gesture() }
  }
}

// A sketch that's refused stays open, to be corrected.
pub fn App.finish_gesture(edit self) {
  match @gesture {
    :idle => {}
    :sketching(sketch) => {
      var drawn = @plan.junction
      added = things.add(edit drawn, sketch.shape, sketch.points_to(@camera.cursor))
      if @commit_or_warn(drawn, "Drew {things.name(drawn, added.thing)}.") {
        (@gesture, @selected) = (:idle, added)
      }
    }
    :carrying(carry) => {
      @commit(carry.preview, "Moved {things.name(@plan.junction, carry.thing)}.")
      @gesture = :idle
    }
  }
}

pub fn App.cancel_gesture(edit self) {
  back = if @gesture is :carrying(carry) { carry.from } else { @camera.cursor }
  (@gesture, @notice) = (:idle, :nothing)
  @move_cursor_to(back)
}
