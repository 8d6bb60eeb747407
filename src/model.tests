// A slow, plain model of a rounded path, to compare the program with. It starts from the points
// that were drawn, shares no geometry with the program, and gives each arc a centre and a radius.
import math { pi }
import ./space { Metres, Point, Vector }

// Small, so that paths often overlap, touch and double back.
type Grid = Int where -6 <= it <= 6

// Squeezing the grid one way makes its bends very gentle or very tight.
pub table Proportions | east: Metres | north: Metres {
  square              | 1            | 1
  wide                | 2.5          | 0.3
  flat                | 5            | 0.02
}

pub type Corners = [(Grid, Grid); 4]

pub fn Proportions.points(self, corners: Corners) -> List<Point> {
  corners.map(((x, y)) => Point { x: @east * x, y: @north * y })
}

// A bearing is in radians, anticlockwise from east. A radius is negative for a turn to the right.
type Section =
  | straight(from: Vector, bearing: F64, length: F64)
  | arc(centre: Vector, radius: F64, bearing: F64, turn: F64)

pub type Model { sections: List<Section> }

fn heading(bearing: F64) -> Vector { Vector { x: bearing.cos(), y: bearing.sin() } }

fn bearing_of(leg: Vector) -> F64 { leg.y.atan2(leg.x) }

fn Section.length(self) -> F64 {
  match self {
    :straight(_, _, length) => length
    :arc(_, radius, _, turn) => radius * turn
  }
}

// The place and the direction at this share of its length.
fn Section.at(self, share: F64) -> (Vector, Vector) {
  match self {
    :straight(from, bearing, length) =>
      (from + heading(bearing) * (length * share), heading(bearing))
    :arc(centre, radius, bearing, turn) => {
      ahead = heading(bearing + turn * share)
      (centre - ahead.perpendicular() * radius, ahead)
    }
  }
}

fn Section.rest_from(self, share: F64) -> Section {
  match self {
    :straight(_, bearing, length) => :straight(@at(share).0, bearing, length * (1.0 - share))
    :arc(centre, radius, bearing, turn) =>
      :arc(centre, radius, bearing + turn * share, turn * (1.0 - share))
  }
}

// The shares at which its whole line or circle meets an endless line. A miss gives NaN.
fn Section.meetings(self, through: Vector, line_bearing: F64) -> List<F64> {
  along = heading(line_bearing)
  match self {
    :straight(from, bearing, length) => [
      along.cross(through - from) / along.cross(heading(bearing)) / length,
    ]
    :arc(centre, radius, bearing, turn) => {
      slant = (along.cross(centre - through) / radius).acos()
      [line_bearing - slant, line_bearing + slant].map(
        there => 0.5 + ((there - bearing - turn / 2.0 + pi).floor_mod(2.0 * pi) - pi) / turn
      )
    }
  }
}

pub fn Model.through(points: [Point]) -> Model? {
  var distinct = copy points
  distinct.dedup()
  corners = distinct.map(point => point.vector())
  var sections = List<Section>(), reached = try corners.first()
  for i in 1..corners.size {
    leg = corners[i] - corners[i - 1]
    bearing = bearing_of(leg)
    if i == corners.size - 1 {
      sections.push(:straight(reached, bearing, (corners[i] - reached).length()))
      continue
    }

    next = corners[i + 1] - corners[i]
    turn = (bearing_of(next) - bearing + pi).floor_mod(2.0 * pi) - pi
    if turn.abs() < 1e-12 { continue }

    room = min(
      leg.length() / if i == 1 { 1.0 } else { 2.0 },
      next.length() / if i == corners.size - 2 { 1.0 } else { 2.0 },
    )
    (touch, radius) = (corners[i] - heading(bearing) * room, room / (turn / 2.0).tan())
    sections.push(:straight(reached, bearing, (touch - reached).length()))
    sections.push(:arc(touch + heading(bearing).perpendicular() * radius, radius, bearing, turn))
    reached = corners[i] + heading(bearing + turn) * room
  }

  Model.cut_square(sections)
}

// A path doesn't turn on the spot at either end.
fn Model.cut_square(sections: [Section]) -> Model? {
  first = try sections.find_where(section => section.length() > 1e-9)
  last = try sections.find_last_where(section => section.length() > 1e-9)
  Model { sections: copy sections[first..last + 1] }
}

pub fn Model.length(self) -> F64 { @sections.sum(section => section.length()) }

// The place and the direction at this distance. Before its start, a path runs straight back.
pub fn Model.at(self, distance: F64) -> (Vector, Vector) {
  if distance < 0.0 {
    (start, ahead) = @sections[0].at(0.0)
    return (start + ahead * distance, ahead)
  }

  var left = distance
  for section in @sections {
    if left < section.length() { return section.at(left / section.length()) }
    left -= section.length()
  }

  @sections[@sections.size - 1].at(1.0)
}

// The path from where it first crosses a stop line, which may be up to 100 m behind its start.
// Returns none if it misses the line, or if rounding could decide where it crosses.
pub fn Model.beyond(self, from: Vector, to: Vector) -> Model? {
  (far_back, ahead) = @at(-100.0)
  sections = [Section.straight(far_back, bearing_of(ahead), 100.0)] + @sections
  line_bearing = bearing_of(to - from)
  for i, section in sections {
    for share in section.meetings(from, line_bearing)
        .filter(share => -1e-6 < share < 1.0 + 1e-6)
        .sorted_by(share => share) {
      (place, direction) = section.at(share)
      past_end = (place - from.mix(to, 0.5)).length() - (to - from).length() / 2.0
      if past_end > 1e-6 { continue }
      if past_end > -1e-6 or direction.cross(heading(line_bearing)).abs() < 1e-3 { return none }

      return Model.cut_square([section.rest_from(share)] + copy sections[i + 1..])
    }
  }

  none
}

// The centre and the radius of each arc.
pub fn Model.circles(self) -> List<(Vector, F64)> {
  @sections.filter_map(section => {
    if section is :arc(centre, radius, _, _) { (centre, radius.abs()) } else { none }
  })
}

// Every distance at which a bar that's carried across the path passes over a place. The bar reaches
// `reach` to each side, and each section is longer at both ends by `margin`.
pub fn Model.distances_to(self, place: Vector, reach: F64, margin: F64) -> List<F64> {
  var found = List<F64>(), travelled = 0.0
  for section in @sections {
    match section {
      :straight(from, bearing, length) => {
        (along, aside) = (heading(bearing).dot(place - from), heading(bearing).cross(place - from))
        if -margin <= along <= length + margin and aside.abs() <= reach {
          found.push(travelled + along)
        }
      }
      // On a tight turn, the inner end of the bar reaches past the centre.
      :arc(centre, radius, bearing, turn) => for side in [1.0, -1.0] {
        spoke = (place - centre).length()
        ahead = ((place - centre) * side).perpendicular()
        turned = (bearing_of(ahead) - bearing - turn / 2.0 + pi).floor_mod(2.0 * pi) - pi
        if (turned.abs() - turn.abs() / 2.0) * spoke <= margin
            and (radius - side * spoke).abs() <= reach {
          found.push(travelled + radius * (turned + turn / 2.0))
        }
      }
    }

    travelled += section.length()
  }

  found
}

// What a path covers at its full width.
pub data Ground { centre: Model, width: F64, is_two_way: Bool }

// Every distance at which it covers a place, if it were larger all round by `margin`.
pub fn Ground.distances_to(self, place: Vector, margin: F64) -> List<F64> {
  found = @centre.distances_to(place, @width / 2.0 + margin, margin)
  if @is_two_way { found + found.map(distance => @centre.length() - distance) } else { found }
}

// Places just inside its edges, since that's where a worst point is.
pub fn Ground.rim(self) -> List<Vector> {
  (length, reach) = (@centre.length() - 4e-5, @width / 2.0 - 2e-5)
  var places = List<Vector>()
  for step in 0..=200 {
    (place, ahead) = @centre.at(2e-5 + length * F64(step) / 200.0)
    across = if step == 0 or step == 200 { 40 } else { 1 }
    for i in 0..=across {
      places.push(place + ahead.perpendicular() * (reach * (2.0 * F64(i) / F64(across) - 1.0)))
    }
  }

  places
}

pub fn Ground.bends_at(self, place: Vector) -> Bool {
  arcs = Model { sections: @centre.sections.filter(section => section is :arc(_, _, _, _)) }
  not Ground { ..self, centre: arcs }.distances_to(place, 1e-5).is_empty()
}

// Whether it covers a place at some distance from `low` to `high`.
pub fn Ground.covers_between(self, place: Vector, low: F64, high: F64) -> Bool {
  found = @distances_to(place, 1e-5)
  if found.any(exact => low <= exact <= high) { return true }

  // The centre of a tight turn is covered at every distance along its arc.
  middle = (low + high) / 2.0
  ways = [middle, if @is_two_way { @centre.length() - middle } else { middle }]
  not found.is_empty() and @centre.circles().any(((centre, radius)) => {
    (place - centre).length() < 1e-5
      and ways.any(way => (@centre.at(way).0 - centre).length().is_near(radius, high - middle))
  })
}
