// intergreen FOLDER
//
// Draws a junction on the terminal, and keeps it saved in FOLDER.
import cli
import file_changes
import io
import screen_io { ScreenIo }
import system
import terminal
import extra/term_ui as ui
import ./app { App }
import ./junction { Junction }
import ./notice { Notice }
import ./plan { Plan }
import ./project { ExportFile, Exported, Project }
import ./view

// Works out the pauses between the green lights of a junction that you draw. The junction is kept
// in FOLDER, which is made if it's missing.
data Options { folder: cli.File }

Options is cli.Cli { folder as "FOLDER" }

// How long the program has to finish after a signal such as SIGTERM.
const time_to_stop = 5s
const save_delay = 250ms

// Apart from an export, the only way to write a file is the one that looks for others' changes.
claim never uses files except [io.stat, file_changes.snapshot, Project.save, project.export]

type State { app: App, project: Project, exported: Exported = Map() }

// Drawing goes on after a failure, and the save is tried again.
fn autosave(folder: Path, edit state: State) {
  state.project.follow(state.app.plan.junction)
  if state.project.holds(state.app.plan.junction) {
    state.app.save_problem = none
  } else if ui.every("save", save_delay) {
    state.project.save(folder, state.app.plan.junction) catch e {
      state.app.save_problem = "Not saved: {e}"
    }
  }
}

fn export(folder: Path, edit state: State) -> Notice {
  shown = state.app.plan.value
  named = if state.app.notice is :asks_to_replace(files) { files } else { List<ExportFile>() }
  ended = project.export(folder, shown, named, edit state.exported) catch e {
    return Notice.of_failed_export("{e}")
  }

  match ended {
    :written => Notice.of_written_export(folder, shown, state.project.file_problem(folder))
    :linked(links) => Notice.of_linked_export(links)
    :in_the_way(files) => :asks_to_replace(files)
  }
}

// Takes over the terminal, runs the view until it ends, and then puts the terminal back. It
// returns the exit code.
fn run_on_screen(folder: Path, edit state: State) -> u8 {
  (ending, received) = terminal.full_screen(time_to_stop, screen => with ScreenIo = screen.io() {
    options = ui.Options { uses_mouse: false, uses_alt: false }
    ui.run(edit state, options, (edit draft, edit provider) => with ui.View = edit provider {
      // In this order, so that a problem that's over isn't drawn.
      autosave(folder, edit draft)
      view.show(edit draft.app)
      if replace(edit draft.app.wants_export, false) {
        draft.app.notice = export(folder, edit draft)
      }
    })
  })

  // If a signal stopped the program, it exits by that signal once main has returned.
  if received is some(signal) { Signals.exit_with_signal(signal) }
  match ending {
    :quit => 0
    :interrupted => 130  // as a shell reports Ctrl-C
  }
}

// After any edit, makes sure that the file holds the junction, or else prints it. Returns the exit
// code, which is `code` if nothing went wrong here.
fn finish(folder: Path, edit opened: Project, drawn: Junction, code: u8) -> u8 {
  spec is_edited = old opened.is_edited or not (old opened).holds(drawn)
  claim before Project.save(_, _, saving) { is_edited and saving == drawn }
  claim if is_edited and result != 1 { Project.save returned _ }
  claim Project.save never failed or (result == 1 and Console.print called)
  claim if not is_edited { result == code and Console.print never called }

  opened.follow(drawn)
  if not opened.is_edited { return code }

  opened.save(folder, drawn) catch e {
    Console.print(project.encode(drawn).trim_end())
    return io.report(1, "intergreen: can't save the junction, so it's printed above: {e}")
  }

  code
}

pub fn main() -> u8 {
  options = cli.read<Options>("intergreen") catch e { return cli.report(e) }
  folder = options.folder.path()
  (found, opened) = project.open(folder) catch e {
    return match e {
      io.Error(problem) => io.report(1, "intergreen: can't read the junction: {problem}")
      project.Unreadable(bad) =>
        io.report(1, "intergreen: junction.json isn't valid: {system.unquoted_line(bad.reason)}")
    }
  }

  var state = State { app: App.new(opened, found.lengthened), project: found }
  code = run_on_screen(folder, edit state) catch e {
    io.report(1, "intergreen: can't use the terminal: {e}")
  }

  // The work is saved however that ended.
  finish(folder, edit state.project, state.app.plan.junction, code)
}
