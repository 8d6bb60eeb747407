// Returns the text on the screen after these keys are typed.
fn screen_after(keys: Str) -> Text {
  var state = App {}, session = ui.Session.new((80, 24))
  session.send_keys(keys)
  frame = session.render((edit provider) => with ui.View = edit provider { show(edit state) })
  frame.text()
}

test "the cursor moves by a step that follows the zoom" {
  expect screen_after("ll\x1b[A").contains("x 1.00  y 0.50")
  expect screen_after("-H++j").contains("x -10.00  y -0.25  step 0.25 m")
}
