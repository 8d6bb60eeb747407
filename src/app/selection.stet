// Moving the cursor, and selecting or deleting what it's on.
part of app

// How near the cursor has to be to something to point at it, in metres.
fn App.reach(self) -> F64 { 2.0 * space.to_float(@camera.step()) }

// The cursor stays where it is if what it's carrying can't follow.
pub fn App.move_cursor_to(edit self, place: Point) {
  match @gesture {
    :idle => @selected = things.handle_near(@plan.value, place, @reach(), @selected?.thing)
    :sketching(_) => {}
    :carrying(carry) => return @carry_to(carry.thing, carry.grip, carry.from, place)
  }

  @camera.cursor = place
}

fn App.select(edit self, handle: Handle) {
  @selected = handle
  @camera.cursor = things.points(@plan.junction, handle.thing)[handle.point]
}

// Goes to the next thing, or with -1 to the one before.
pub fn App.select_next_thing(edit self, step: Int) {
  choices = things.all(@plan.junction)
  if choices.is_empty() { return }

  current = choices.find_where(thing => thing == @selected?.thing) else min(-step, 0)
  @select(Handle { thing: choices[(current + step).floor_mod(choices.size)], point: 0 })
}

pub fn App.select_next_point(edit self) {
  handle = @needs_selection() else return
  count = things.points(@plan.junction, handle.thing).size
  @select(Handle { ..handle, point: (handle.point + 1) % count })
}

// Returns the selection, or says that there's none.
fn App.needs_selection(edit self) -> Handle? {
  if @selected is none { @warn("Put the cursor on something first, or press Tab.") }

  @selected
}

pub fn App.remove_point(edit self) {
  handle = @needs_selection() else return
  if handle.thing is :movement(i) and @plan.junction.movements[i].points.size > 2 {
    var drawn = @plan.junction
    _ = drawn.movements[i].points.remove(handle.point)
    if @commit_or_warn(drawn, "Removed a point of {drawn.movements[i].name}.") { @selected = none }
  } else {
    @warn("It needs both of its points. Press d to delete all of it.")
  }
}

pub fn App.remove_thing(edit self) {
  handle = @needs_selection() else return
  var drawn = @plan.junction
  name = things.name(drawn, handle.thing)
  if drawn.movements.first_where(movement => movement.stop_line == name) is some(movement) {
    return @warn("{movement.name} starts at {name}, so delete that first.")
  }

  things.remove(edit drawn, handle.thing)
  if @commit_or_warn(drawn, "Deleted {name}. Press u to undo.") { @selected = none }
}
