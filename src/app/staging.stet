// Grouping movements into stages, and the marks to yield that let two of them share one.
part of app

// Marks the row of the chosen cell to yield to its column, or takes that mark away.
pub fn App.toggle_yield(edit self) {
  (row, column) = (@pause_cell.row, @pause_cell.column)
  var drawn = @plan.junction
  (one, other) = (drawn.movements[row].name, drawn.movements[column].name)
  was_marked = drawn.yields_to(one, other)
  if not was_marked and @plan.seconds(row, column) is none {
    return @warn("There's no conflict here, so nobody has to yield.")
  }

  drawn.toggle_yield(one, other)
  _ = @commit_or_warn(
    drawn,
    "{one} {if was_marked { "no longer yields" } else { "yields" }} to {other}.",
  )
}

pub fn App.add_stage(edit self) {
  @stage_cell.column = @plan.junction.stages.size
  var drawn = @plan.junction
  drawn.stages.push(Stage.new())
  _ = @commit_or_warn(drawn, "Added stage {drawn.stages.size}.")
}

pub fn App.remove_stage(edit self) {
  var drawn = @plan.junction
  _ = drawn.stages.remove(@stage_cell.column)
  _ = @commit_or_warn(drawn, "Deleted stage {@stage_cell.column + 1}. Press u to undo.")
}

// Moves the chosen stage one place later, or with -1 earlier, unless it's at that end.
pub fn App.move_stage(edit self, step: Int) {
  (from, to) = (@stage_cell.column, @stage_cell.column + step)
  if not 0 <= to < @plan.junction.stages.size { return }

  var drawn = @plan.junction
  drawn.stages.swap(from, to)
  if @commit_or_warn(drawn, "Stage {from + 1} is now stage {to + 1}.") { @stage_cell.column = to }
}

pub fn App.toggle_in_stage(edit self) {
  (row, stage) = (@stage_cell.row, @stage_cell.column)
  var drawn = @plan.junction
  name = drawn.movements[row].name
  rivals = @plan.rivals_in_stage(row, stage)
  if not rivals.is_empty() {
    return @warn(
      "{name} conflicts with {rivals.join(", ")}. To let two share a stage, mark one to yield on screen 2."
    )
  }

  drawn.toggle_in_stage(stage, name)
  _ = @commit_or_warn(
    drawn,
    "{name} is {if drawn.stages[stage].members.has(name) { "in" } else { "out of" }} stage {stage + 1}.",
  )
}
