// The stop lines and movements of a junction, as things to point at and change.
import ./junction { Junction, Movement, Name, StopLine, User }
import ./plan { Plan }
import ./space { Metres, Point, Vector, distance_to_segment }

// By its index in the junction.
pub type Thing = stop_line(Size) | movement(Size)

// One of a thing's points.
pub data Handle { thing: Thing, point: Size }

// What's being drawn.
pub type Shape = stop_line | movement(User, Name?)

pub fn all(drawn: Junction) -> List<Thing> {
  List.filled_by(drawn.stop_lines.size, i => Thing.stop_line(i))
    + List.filled_by(drawn.movements.size, i => Thing.movement(i))
}

pub fn name(drawn: Junction, thing: Thing) -> Name {
  match thing {
    :stop_line(i) => drawn.stop_lines[i].name
    :movement(i) => drawn.movements[i].name
  }
}

pub fn points(drawn: Junction, thing: Thing) -> [Point] {
  match thing {
    :stop_line(i) => drawn.stop_lines[i].ends[..]
    :movement(i) => drawn.movements[i].points[..]
  }
}

// Moves one of a thing's points, or all of them. Returns none if one would leave the sheet.
pub fn moved(drawn: Junction, thing: Thing, only: Size?, east: Metres, north: Metres) -> Junction? {
  var places = copy points(drawn, thing), changed = drawn
  for i in 0..places.size {
    if only is none or only == i { places[i] = try places[i].moved(east, north) }
  }

  match thing {
    :stop_line(i) => changed.stop_lines[i].ends = [places[0], places[1]]
    :movement(i) => changed.movements[i].points = places
  }

  changed
}

// The thing nearest to a place, if it's within reach, by its point that's nearest. Of several that
// are equally near it chooses a stop line, and then `preferred`.
pub fn handle_near(shown: Plan, place: Point, reach: F64, preferred: Thing?) -> Handle? {
  thing = try all(shown.junction).min_by(
    thing => (
      distance_to(shown, thing, place.vector()).round_to(3),
      thing is :movement(_),
      thing != preferred,
    )
  )
  if distance_to(shown, thing, place.vector()) > reach { return none }

  point =
    points(shown.junction, thing).find_min_by(point => (point.vector() - place.vector()).length())
  Handle { thing, point: try point }
}

// A path's corners are off its centre line, so they count as well.
fn distance_to(shown: Plan, thing: Thing, place: Vector) -> F64 {
  match thing {
    :stop_line(i) => distance_to_line(place, shown.junction.stop_lines[i])
    :movement(i) => {
      var least = shown.routes[i].band.centre.distance_to(place)
      for point in points(shown.junction, thing) {
        least = min(least, (point.vector() - place).length())
      }

      least
    }
  }
}

// Adds a stop line between the first and last places, or a movement through them all.
pub fn add(edit drawn: Junction, shape: Shape, places: [Point]) -> Handle {
  require places.size > 0

  match shape {
    :stop_line => {
      ends = [places[0], places[places.size - 1]]
      drawn.stop_lines.push(StopLine { name: drawn.free_name("S"), ends })
      Handle { thing: :stop_line(drawn.stop_lines.size - 1), point: 1 }
    }
    :movement(user, stop_line) => {
      drawn.movements.push(Movement.new(drawn.free_name(user.prefix), user, stop_line, places))
      Handle { thing: :movement(drawn.movements.size - 1), point: places.size - 1 }
    }
  }
}

// A movement goes from the stages and the marks too.
pub fn remove(edit drawn: Junction, thing: Thing) {
  match thing {
    :stop_line(i) => _ = drawn.stop_lines.remove(i)
    :movement(i) => {
      gone = drawn.movements.remove(i).name
      drawn.yields.retain(mark => mark.movement != gone and mark.to != gone)
      for edit stage in drawn.stages { stage.members.retain(member => member != gone) }
    }
  }
}

pub fn stop_line_near(drawn: Junction, place: Point, reach: F64) -> Name? {
  nearest = try drawn.stop_lines.min_by(line => distance_to_line(place.vector(), line))
  if distance_to_line(place.vector(), nearest) <= reach { nearest.name } else { none }
}

fn distance_to_line(place: Vector, line: StopLine) -> F64 {
  distance_to_segment(place, line.ends[0].vector(), line.ends[1].vector())
}
