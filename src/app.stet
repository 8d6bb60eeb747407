// The state of the interface. Its parts have what the user can do to it, and none knows about keys.
part app/edits, app/forms, app/gestures, app/selection, app/staging

import ./bend { Bend }
import ./camera { Camera }
import ./form { Form, Invalid }
import ./grid { Cell }
import ./history { History }
import ./junction { Fault, Junction, Name, Stage, User }
import ./notice { Notice }
import ./plan { Change, Plan }
import ./space { Point }
import ./things { Handle, Shape, Thing }

pub table Screen | title: Str | key: Char {
  drawing        | "Drawing"  | '1'
  pauses         | "Pauses"   | '2'
  stages         | "Stages"   | '3'
  cycle          | "Cycle"    | '4'
}

pub data App {
  plan: Frozen<Plan>,
  // The plan before the last edit, undo or redo.
  previous: Frozen<Plan>,
  history: History = History.new(),
  screen: Screen = :drawing,
  pause_cell: Cell = Cell { row: 0, column: 1 },
  stage_cell: Cell = Cell {},
  cycle_cell: Cell = Cell {},
  camera: Camera = Camera.new(),
  // Only the view knows the screen's size, so it does the fitting.
  wants_fit: Bool = true,
  selected: Handle? = none,
  gesture: Gesture = :idle,
  form: Form? = none,
  shows_help: Bool = false,
  notice: Notice = :nothing,
  // Unlike a notice, this stays until the junction has been saved.
  save_problem: Text? = none,
  // Only main can write files, so it does the exporting.
  wants_export: Bool = false,
}

// `lengthened` names the stop lines that had to be changed to open the junction.
pub fn App.new(take opened: Plan, lengthened: [Name] = []) -> App {
  frozen = Frozen.of(opened)
  App { plan: frozen, previous: frozen, notice: Notice.of_opening(frozen.value, lengthened) }
}

// The plan as it would be if what's being carried were put down here.
pub fn App.shown(self) -> read Plan {
  if @gesture is :carrying(carry) { carry.preview.value } else { @plan.value }
}

// The pauses that the last edit changed, or that the one under way would.
pub fn App.changes(self) -> List<Change> {
  @shown().changes_since(if @gesture is :carrying(_) { @plan.value } else { @previous.value })
}

fn App.warn(edit self, text: Str) { @notice = :warning(text) }

// Keeps the cursor on a picture of this size, and shows the whole junction if that was asked for.
pub fn App.aim_camera(edit self, columns: Size, rows: Size) {
  if replace(edit @wants_fit, false) { @camera.fit(@plan.junction.all_points(), columns, rows) }
  @camera.follow_cursor(columns, rows)
}
