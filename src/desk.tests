// The program on a screen with no terminal behind it, for the tests of every screen.
import extra/term_ui as ui
import ./app { App }
import ./junction { Junction }
import ./plan { Plan }
import ./view

pub type Desk { pub state: App, pub readonly session: ui.Session, pub readonly screen: Text = "" }

// Opens the junction and presses the keys. By default the screen is the smallest that's supported.
pub fn Desk.new(drawn: Junction, keys: Str = "", size: (Int, Int) = (80, 24)) -> Desk {
  var desk = Desk { state: App.new(Plan.of(drawn)), session: ui.Session.new(size) }
  desk.press("")
  if not keys.is_empty() { desk.press(keys) }
  desk
}

pub fn Desk.press(edit self, keys: Str) {
  @session.send_keys(keys, uses_alt: false)
  frame =
    @session.render((edit provider) => with ui.View = edit provider { view.show(edit @state) })

  @screen = frame.text()
}

// The screen's words, with one space between each, however its lines wrap.
pub fn Desk.words(self) -> Text { @screen.words().map(word => Text(word)).join(" ") }

pub fn Desk.expect_after(edit self, keys: Str, parts: [Str]) {
  @press(keys)
  for part in parts { expect @words().contains(part) }
}
