// The tests in this folder run the real main on a simulated machine. These are their shared steps.
import json
import tasks
import extra/tui
import server/scenarios { HostProcess, becomes_true, read_file, start_command }
import ../helpers { first_junction_keys, two_roads }
import ../junction { Junction, Stage }
import ../main
import ../project

pub const saved_file = "corner/junction.json"

pub const move_stop_line_back = "\tmHH\r"

pub const changed_warning =
  "junction.json has changed. The files show your junction, and not that one."

// Takes the steps on a new machine, where the program isn't running yet.
pub fn on_machine(steps: fn()) { scenarios.run(main.main, autostart: false, steps) }

pub fn start(folder: Str = "corner") -> HostProcess {
  running = start_command(folder, has_terminal: true)
  press(running, "", "1 Drawing")
  running
}

// Draws README.md's first junction, and waits until it's saved.
pub fn start_first_junction() -> HostProcess {
  running = start()
  press(running, first_junction_keys, "Drew P1.")
  expect becomes_true(2s, () => saved_names() == ["C1", "P1"])
  running
}

// Types the keys, and waits for the screen to show the text.
pub fn press(running: HostProcess, keys: Str, expected: Str) {
  running.type_text(keys)
  expect becomes_true(2s, () => screen(running).contains(expected))
}

pub fn quit(running: HostProcess) -> Int? {
  running.type_text("q")
  running.wait_for_exit(2s)
}

// Presses o, and waits for the screen to settle, since its notice may be the same as before.
pub fn notice_of_export(running: HostProcess) -> Text {
  running.type_text("o")
  _ = tasks.sleep(1s)
  screen_words(running)
}

pub fn screen(running: HostProcess) -> Text {
  var pane = tui.Pane.new(100, 24, 0)
  _ = pane.push(running.terminal_output().bytes)
  pane.frame(0).text()
}

// With one space between each, however the lines wrap.
pub fn screen_words(running: HostProcess) -> Text {
  screen(running).words().map(word => Text(word)).join(" ")
}

pub fn has_printed_junction(running: HostProcess) -> Bool {
  running.terminal_output().contains(`"stop_lines"`)
}

pub fn saved_names() -> List<Text> {
  drawn = json.decode<Junction>(read_file(saved_file) else return [])
  drawn.movements.map(movement => Text(movement.name))
}

pub fn with_stages(count: Size) -> Text {
  project.encode(Junction { ..two_roads(), stages: List.filled(count, Stage()) })
}
