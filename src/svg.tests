import ./helpers { gentle_bend, two_roads }
import ./junction { Junction }

test "a path is drawn to scale at its full width, with north at the top" {
  // The junction is 40 m across, so a metre is 19 pixels.
  text = drawing(Plan.of(two_roads())).xml()
  expect text.contains(
    `points="440.00,630.00 440.00,60.00" fill="none" stroke="#1565c0" stroke-width="57.00"`
  )
  expect text.contains(`cx="468.50" cy="468.50" r="2.5" fill="#d32f2f"><title>C1 to C2: 5 s<`)
  expect text.count("<circle") == 4 and text.contains(">5 m. North is up.")
}

test "each stop line is drawn where it is, and everything is named" {
  text = drawing(Plan.of(two_roads())).xml()
  expect text.contains(`points="60.00,478.00 60.00,402.00" fill="none" stroke="black"`)
  expect text.contains(`points="402.00,630.00 478.00,630.00" fill="none" stroke="black"`)
  expect ["S1", "S2", "C1", "C2", "P1"].all(name => text.contains(">{name}</text>"))
}

test "a gentle bend is drawn as a bend" {
  shown = Plan.of(gentle_bend(-8, -1))
  (page, text) = (Page.new(shown), drawing(shown).xml())
  chain = text.cut_text(`<polyline points="`).1?.cut('"').0 else panic("C1 is drawn first")
  places = chain.split(' ').filter_map(pair => {
    (x, y) = pair.cut(',')
    Vector { x: try x.to_float() - margin, y: margin - try (try y).to_float() } / page.scale
      + Vector { x: page.bounds.low.x, y: page.bounds.high.y }
  })

  // The circle touches the first leg at the origin.
  radius = 15.0 / (1.2.atan2(15.0) / 2.0).tan()
  expect places.size >= 2
  for i in 1..places.size {
    middle = places[i - 1].mix(places[i], 0.5)
    expect (middle - Vector { x: 0.0, y: radius }).length().is_near(radius, 0.002)
  }
}

test "a name can't add markup" {
  var drawn = two_roads()
  drawn.rename("C1", "<script>&")
  expect drawing(Plan.of(drawn)).xml().contains(">&lt;script&gt;&amp;</text>")
}

test "an empty junction has a drawing" {
  expect drawing(Plan.of(Junction {})).xml().contains("</svg>")
}
