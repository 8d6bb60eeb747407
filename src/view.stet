// What's around every screen, and the keys that work on all of them.
import extra/term_ui as ui
import extra/tui { Style }
import ./app { App, Screen }
import ./cycle_view
import ./drawing_view
import ./notice { Notice }
import ./pauses_view
import ./stages_view
import ./widgets { is_typed }

const least_columns = 80
const warning_style = Style { color: :red, bold: true }

const help: List<(Str, Str)> = [
  ("arrows, hjkl", "move the cursor, or with Shift by ten steps"),
  ("+ - f", "zoom in, zoom out, or fit the whole junction"),
  ("g", "go to an exact x and y, even while drawing or moving"),
  ("s", "draw a stop line from the cursor"),
  ("w", "draw a crosswalk, from kerb to kerb"),
  ("c b", "draw a car or bicycle path, starting on a stop line"),
  ("Space Enter", "while drawing: bend here, or finish here"),
  ("Tab n", "select the next thing, or its next point"),
  ("m Enter", "move the whole thing, or just that point"),
  ("i x", "add a bend at the cursor, or remove the point"),
  ("e d", "edit its name, width and speeds, or delete it"),
  ("1 2 3 4", "show the drawing, the pauses, the stages or the cycle"),
  ("y", "in the pauses: mark a row to yield to a column"),
  ("a Space d", "in the stages: add one, put in or take out, delete one"),
  ("e < >", "in the stages: edit one's time, or move it earlier or later"),
  ("arrows", "in the cycle: choose a movement, or go through the stages"),
  ("e", "in the cycle: set its length, or 0 for none"),
  ("u r", "undo or redo"),
  ("o", "export the drawing, the table and the cycle"),
  ("q", "quit, with everything saved"),
  ("Esc", "cancel, or close this"),
]

// This runs again after every key, so it changes the junction only inside a handler.
pub fn show(edit state: App) {
  drop_question_at_other_key(edit state)
  header(state)
  share_rows(reserved_rows(state.screen), notice_height => {
    match state.screen {
      :drawing => drawing_view.show(edit state)
      :pauses => pauses_view.show(edit state)
      :stages => stages_view.show(edit state)
      :cycle => cycle_view.show(edit state)
    }

    ui.column(height: notice_height, () => notice_line(state.notice))
  })

  hints = match state.screen {
    :drawing => drawing_view.hints(state)
    :pauses => pauses_view.hints
    :stages => stages_view.hints
    :cycle => cycle_view.hints
  }

  ui.column(height: :fixed(2), () => {
    widgets.key_hints(
      if state.gesture is :idle { "{hints}, u undo, o export, ? help, q quit" } else { hints }
    )
  })

  if state.gesture is :idle { common_keys(edit state) }
  form_dialog(edit state)
  if state.shows_help { help_dialog(edit state) }
}

// The rows that a screen keeps, however long a notice is.
table reserved_rows(screen: Screen) -> Size? {
  :stages                       => stages_view.least_rows
  :drawing or :pauses or :cycle => none
}

// Tells `children` how tall the notice may be. With no rows reserved, it takes all that it needs.
fn share_rows(reserved: Size?, children: fn(ui.Length)) {
  kept = reserved else return children(:auto)
  ui.with_size((_, rows) => children(:at_most(max(rows - kept, 1))))
}

// Only the very next key can agree to replace files. Any other goes on to do its usual job.
fn drop_question_at_other_key(edit state: App) {
  // Intercepting slows every key, so it's done only while there's a question.
  if state.notice is not :asks_to_replace(_) { return }

  ui.intercept_keys(event => {
    if event is not :key(:char('o'), :plain) { state.notice = :nothing }
    false
  })
}

fn help_dialog(edit state: App) {
  ui.dialog("help", "Keys", width: :fixed(78), () => {
    for (keys, action) in help {
      ui.row(() => {
        ui.label(keys, style: Style { bold: true }, width: :fixed(14))
        ui.label(action)
      })
    }

    if ui.is_pressed(:escape) or is_typed('?') or is_typed('q') { state.shows_help = false }
  })
}

fn form_dialog(edit state: App) {
  title = state.form?.title else return
  ui.dialog("form", copy title, width: :fixed(56), () => {
    var is_submitted = false
    if edit state.form is some(form) {
      for edit entry in form.entries {
        ui.row(() => {
          ui.label(entry.field.title, width: :fixed(26))
          if ui.text_input(entry.field.name, edit entry.typed, placeholder: entry.current) {
            is_submitted = true
          }
        })
      }

      ui.text(form.problem, style: warning_style)
    }

    widgets.key_hints("Tab next field, Enter accept, Esc cancel")
    if is_submitted { state.submit_form() }
    if ui.is_pressed(:escape) { state.form = none }
  })
}

fn header(state: App) {
  ui.row(gap: 1, () => {
    for screen in Screen.all {
      is_open = screen == state.screen
      ui.label(" {screen.key} {screen.title} ", style: Style { reverse: is_open, bold: is_open })
    }
  })

  if state.save_problem is some(problem) { ui.text(problem, style: warning_style) }
}

fn common_keys(edit state: App) {
  for screen in Screen.all {
    if is_typed(screen.key) { (state.screen, state.notice) = (screen, :nothing) }
  }

  if is_typed('?') { state.shows_help = true }
  if is_typed('o') { state.wants_export = true }
  if is_typed('u') { state.undo() }
  if is_typed('r') { state.redo() }
  if is_typed('q') { ui.quit() }
}

fn notice_line(shown: Notice) {
  match shown {
    :nothing => ui.label("")
    :news(text) => ui.text(text)
    :warning(text) => ui.text(text, style: warning_style)
    :asks_to_replace(files) => {
      question = notice.question(files)

      // Its height is fixed, so that a crowded screen can't cut off a file's name.
      ui.column(
        height: :fixed(question.size.ceil_div(least_columns)),
        () => ui.text(question, style: warning_style),
      )
    }
  }
}
