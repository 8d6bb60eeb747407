// Making an edit, and undoing or redoing one.
part of app

// Every edit is made here. One that changes nothing leaves nothing to undo.
fn App.commit(edit self, take next: Frozen<Plan>, news: Str) {
  if next.junction != @plan.junction { @history.record(@plan.junction) }
  @switch_to(next, news)
}

// Makes this the junction, or else says what's wrong with it and returns false.
fn App.commit_or_warn(edit self, take drawn: Junction, news: Str) -> Bool {
  next = Plan.of(drawn) catch fault {
    @warn(fault.message())
    return false
  }

  @commit(Frozen.of(next), news)
  true
}

pub fn App.undo(edit self) {
  earlier = @history.undo(@plan.junction) else return @warn("There's nothing to undo.")
  @restore(earlier, "Undone.")
}

pub fn App.redo(edit self) {
  later = @history.redo(@plan.junction) else return @warn("There's nothing to redo.")
  @restore(later, "Redone.")
}

fn App.restore(edit self, take drawn: Junction, news: Str) {
  restored = Plan.of(drawn) catch _ { panic("it was a plan's junction before") }
  @switch_to(Frozen.of(restored), news)
  @selected = none
}

fn App.switch_to(edit self, take next: Frozen<Plan>, news: Str) {
  @notice = Notice.of_edit(@plan.value, next.value, news)
  @previous = replace(edit @plan, next)
}
