// The program on a screen with no terminal behind it, for the tests of every screen.
import extra/term_ui as ui
import ./app { App }
import ./helpers { first_junction_keys }
import ./junction { Junction }
import ./plan { Plan }
import ./view

pub type Desk { pub state: App, pub readonly session: ui.Session, pub readonly screen: Text = "" }

// Opens the junction and presses the keys. By default the screen is the smallest that's supported.
pub fn Desk.new(drawn: Junction, keys: Str = "", size: (Int, Int) = (80, 24)) -> Desk {
  var desk = Desk { state: App.new(Plan.of(drawn)), session: ui.Session.new(size) }
  desk.press("")
  if not keys.is_empty() { desk.press(keys) }
  desk
}

pub fn Desk.press(edit self, keys: Str) {
  @session.send_keys(keys, uses_alt: false)
  frame =
    @session.render((edit provider) => with ui.View = edit provider { view.show(edit @state) })

  @screen = frame.text()
}

// The screen's words, with one space between each, however its lines wrap.
pub fn Desk.words(self) -> Text { @screen.words().map(word => Text(word)).join(" ") }

pub fn Desk.expect_after(edit self, keys: Str, parts: [Str]) {
  @press(keys)
  for part in parts { expect @words().contains(part) }
}

// README.md's first junction. C1 yields to P1 and shares stage 1 with it, and P1 is now at x = 25.
pub fn with_marked_pair_apart() -> Desk {
  var desk = Desk.new(Junction {}, "{first_junction_keys}2y3a j 1mLL\r")
  expect desk.state.plan.junction.movements[1].points[0].x == 25
  desk
}
