// The state of the interface, and what the user can do to it. Nothing here knows about keys.
import ./camera { Camera }
import ./plan { Plan }

pub data App {
  plan: Frozen<Plan>,
  camera: Camera = Camera.new(),
  // Only the view knows the screen's size, so it does the fitting.
  wants_fit: Bool = true,
}

pub fn App.new(take opened: Plan) -> App { App { plan: Frozen.of(opened) } }

// Keeps the cursor on a picture of this size, and shows the whole junction if that was asked for.
pub fn App.aim_camera(edit self, columns: Size, rows: Size) {
  if replace(edit @wants_fit, false) { @camera.fit(@plan.junction.all_points(), columns, rows) }
  @camera.follow_cursor(columns, rows)
}
