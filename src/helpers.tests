// Short ways to write what several modules' tests need.
import json
import ./curve { Curve }
import ./junction { Junction, Members, Movement, Name, Stage, StageTime, StopLine, Yield }
import ./space { Coordinate, Metres, Point, Vector }

pub fn at(x: Coordinate, y: Coordinate) -> Point { Point { x, y } }

pub fn nearest_point(place: Vector) -> Point {
  (x, y) = ((place.x * 100.0).round(), (place.y * 100.0).round())
  at(Metres.units(x.to_int_clamped()), Metres.units(y.to_int_clamped()))
}

pub fn curve_through(points: [Point]) -> Curve {
  Curve.through(points) else panic("it has a length")
}

pub fn stages_of(groups: List<Members>) -> List<Stage> { groups.map(members => Stage.new(members)) }

// C1 drives 40 m east and C2 drives 30 m north, and they cross at the origin. P1 is a crosswalk
// over C1's way out, and doesn't meet C2.
pub fn two_roads() -> Junction {
  Junction {
    stop_lines: [
      StopLine { name: "S1", ends: [at(-20, -2), at(-20, 2)] },
      StopLine { name: "S2", ends: [at(-2, -10), at(2, -10)] },
    ],
    movements: [
      Movement.new("C1", :car, "S1", [at(-20, 0), at(20, 0)]),
      Movement.new("C2", :car, "S2", [at(0, -10), at(0, 20)]),
      Movement.new("P1", :pedestrian, none, [at(12, -3), at(12, 9)]),
    ],
  }
}

// C1 yields to P1, and stays green from stage 1 to stage 3.
pub fn staged_two_roads() -> Junction {
  Junction {
    ..two_roads(),
    yields: [Yield { movement: "C1", to: "P1" }],
    stages: stages_of([["C1"], ["C2", "P1"], ["C1", "P1"], []]),
  }
}

// C1 starts so far back that it needs no pause after the others, though it conflicts with them.
pub fn distant_two_roads() -> Junction {
  var drawn = two_roads()
  drawn.stop_lines[0].ends = [at(-1000, -2), at(-1000, 2)]
  drawn
}

// C1 bends by less than 5°, and passes about (15, 0.3). P1 is a crosswalk that runs north at x
// = 15.
pub fn gentle_bend(from_y: Coordinate, to_y: Coordinate) -> Junction {
  Junction {
    stop_lines: [StopLine { name: "S1", ends: [at(0, -2), at(0, 2)] }],
    movements: [
      Movement.new("C1", :car, "S1", [at(0, 0), at(15, 0), at(30, 1.2)]),
      Movement.new("P1", :pedestrian, none, [at(15, from_y), at(15, to_y)]),
    ],
  }
}

// They're a metre apart, so each conflicts with the three on either side.
pub fn row_of_crosswalks(count: Size) -> Junction {
  Junction {
    movements: List.filled_by(count, i => {
      Movement.new("P{i + 1}", :pedestrian, none, [at(Metres(i), 0), at(Metres(i), 9)])
    }),
  }
}

// They draw README.md's first junction, where C1 to P1 is 3 s and P1 to C1 is 5 s.
pub const first_junction_keys = "sK\rjjjjjcLLLL\rHJwKK\r"

// README.md's first junction, with C1 in stage 1 and P1 in stage 2.
pub fn first_junction() -> Junction {
  Junction {
    stop_lines: [StopLine { name: "S1", ends: [at(0, 0), at(0, 5)] }],
    movements: [
      Movement.new("C1", :car, "S1", [at(0, 2.5), at(20, 2.5)]),
      Movement.new("P1", :pedestrian, none, [at(15, -2.5), at(15, 7.5)]),
    ],
    stages: stages_of([["C1"], ["P1"]]),
  }
}

// It was saved before stages had times.
const example_file: [u8] = embed "../examples/crossroads/junction.json"

// The junction in examples/crossroads, which has four arms and twelve movements.
pub fn example() -> Junction { json.decode_saved<Junction>(example_file) }

// The example with other stages, such as ("C1 C3", 10).
pub fn example_with(stages: [(Str, StageTime)]) -> Junction {
  Junction {
    ..example(),
    stages: stages.map(((names, seconds)) => Stage {
      members: names.words().map(name => Name(name)),
      seconds,
    }),
  }
}

// The 11 s from P1 to B1 run across stage 2.
pub fn example_with_short_stage() -> Junction { example_with([("P1", 10), ("P2", 2), ("B1", 10)]) }

// C1 is green twice, and C3 stays green from the last stage to the first.
pub fn example_with_five_stages() -> Junction {
  example_with([("C1 C3", 10), ("C2", 10), ("C1", 10), ("C4", 10), ("C3", 10)])
}

pub type Letters = Int where 0 <= it <= 100
pub type Columns = Int where 80 <= it <= 120

// The staged two roads, with their movements' names made longer by these many letters.
pub fn with_long_names(extra: [Letters; 3], is_wide: Bool) -> Junction {
  var drawn = staged_two_roads()
  for i, name in ["C1", "C2", "P1"] {
    drawn.rename(name, name + (if is_wide { "東" } else { "w" }).repeat(extra[i]))
  }

  drawn
}
