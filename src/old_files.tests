import ./helpers { at, gentle_bend }
import ./model { Corners, Proportions }
import ./junction { Movement }
import ./plan { Plan }

// Returns the stop line's new ends, if it was changed.
fn ends_after_opening(ends: [Point; 2]) -> [Point; 2]? {
  var drawn = gentle_bend(-8, 8)
  drawn.stop_lines[0].ends = ends
  names = lengthen_stop_lines(edit drawn)
  expect names.is_empty() == (drawn.stop_lines[0].ends == ends)
  if names.is_empty() { none } else { drawn.stop_lines[0].ends }
}

test "a stop line that only met the old chord is lengthened to the path" {
  // The chord was drawn back through (-20, -0.8), and passed (15, 0.6).
  expect ends_after_opening([at(-20, -1.3), at(-20, -0.3)]) == [at(-20, -1.62), at(-20, 0.02)]
  expect ends_after_opening([at(15, 0.55), at(15, 2)]) == [at(15, 0.23), at(15, 2.32)]
}

test "a stop line that crosses its path, or that never did, is left alone" {
  expect ends_after_opening([at(-20, -0.5), at(-20, 0.5)]) is none
  expect ends_after_opening([at(-20, 0.01), at(-20, 2)]) is none
}

fn expect_to_open(line: StopLine, path: [Point]) {
  var drawn = Junction { stop_lines: [line], movements: [Movement.new("C1", :car, "S1", path)] }
  _ = lengthen_stop_lines(edit drawn)
  expect Plan.of(drawn).routes.size == 1
}

test "a stop line that runs along its path, and only met a chord, opens" {
  expect_to_open(StopLine { name: "S1", ends: [at(0, 0), at(-10, 0)] }, [
    at(0, 0),
    at(-10, 0),
    at(5, 0),
    at(10, 0.02),
  ])
}

test "any stop line that met a path's chords opens" (
  corners: Corners,
  ends: Corners,
  proportions: Proportions,
) {
  (path, [from, to, ..]) = (proportions.points(corners), proportions.points(ends)) else return
  line = StopLine { name: "S1", ends: [from, to] }
  if crosses_chords(line, chords(path)) { expect_to_open(line, path) }
}
