import ./helpers { crossroads }
import ./junction { Junction }

test "a path is drawn to scale at its full width, with north at the top" {
  // The crossroads is 40 m across, so a metre is 19 pixels.
  text = drawing(Plan.of(crossroads())).xml()
  expect text.contains(
    `points="440.00,630.00 440.00,60.00" fill="none" stroke="#1565c0" stroke-width="57.00"`
  )
  expect text.contains(`cx="468.50" cy="468.50" r="2.5" fill="#d32f2f"><title>C1 to C2: 5 s<`)
  expect text.count("<circle") == 4 and text.contains(">5 m. North is up.")
}

test "a name can't add markup" {
  var drawn = crossroads()
  drawn.rename("C1", "<script>&")
  expect drawing(Plan.of(drawn)).xml().contains(">&lt;script&gt;&amp;</text>")
}

test "an empty junction has a drawing" {
  expect drawing(Plan.of(Junction {})).xml().contains("</svg>")
}
