// What the technician has drawn and typed. Nothing here is worked out from anything else.
import ./band { Band }
import ./curve { Curve }
import ./pause { Timing }
import ./space { Metres, Point }

pub type Name = Text where is_name(it), "has to be one word"
pub type Width = Metres where 0.01 <= it <= 100

fn is_name(text: Str) -> Bool {
  not text.is_empty()
    and text.chars.all(char => not char.is_space() and not char.is_unsafe_to_print())
}

// A new movement starts with these figures, for the technician to replace with her own.
pub table User | title: Str     | prefix: Str | width: Width | timing: Timing {
  car          | "car path"     | "C"         | 3            | Timing { overrun: 3, length: 6, clearing_speed: 10, arriving_speed: 11.1 }
  bicycle      | "bicycle path" | "B"         | 1.5          | Timing { overrun: 1, length: 2, clearing_speed: 4, arriving_speed: 5 }
  pedestrian   | "crosswalk"    | "P"         | 4            | Timing { overrun: 0, length: 0, clearing_speed: 1.2, arriving_speed: 1.5 }
}

pub data StopLine { name: Name, ends: [Point; 2] }

pub data Movement {
  name: Name,
  user: User,
  // A crosswalk has none, and starts at both kerbs.
  stop_line: Name?,
  points: List<Point>,
  width: Width,
  timing: Timing,
}

pub data Junction { stop_lines: List<StopLine> = [], movements: List<Movement> = [] }

// Why a junction can't be worked out.
pub type Fault =
  | name_used_twice(Name)
  | unknown_name(Name)
  | no_length(Name)
  | needs_stop_line(Name)
  | crosswalk_with_stop_line(Name)
  | misses_stop_line(Name, Name)

pub fn Fault.message(self) -> Text {
  match self {
    :name_used_twice(name) => "The name {name} is used twice."
    :unknown_name(name) => "{name} is mentioned, but isn't drawn."
    :no_length(name) => "{name} has to have some length."
    :needs_stop_line(name) => "{name} has to start at a stop line."
    :crosswalk_with_stop_line(name) => "{name} is a crosswalk, so it can't have a stop line."
    :misses_stop_line(name, line) => "{name} has to cross its stop line, {line}."
  }
}

pub fn Movement.new(name: Name, user: User, stop_line: Name?, points: [Point]) -> Movement {
  Movement { name, user, stop_line, points: copy points, width: user.width, timing: user.timing }
}

fn Junction.names(self) -> List<Name> {
  @stop_lines.map(line => line.name) + @movements.map(movement => movement.name)
}

// Fails unless the junction makes sense apart from its paths' shapes, which `band` checks.
pub fn Junction.check(self) {
  var seen = Set<Name>()
  for name in @names() {
    if seen.has(name) { fail Fault.name_used_twice(name) }
    seen.add(name)
  }

  for line in @stop_lines {
    if line.ends[0] == line.ends[1] { fail Fault.no_length(line.name) }
  }
}

// The ground that a movement covers, from its stop line on.
pub fn Junction.band(self, movement: Movement) -> Band {
  drawn = Curve.through(movement.points) else fail Fault.no_length(movement.name)
  width = space.to_float(movement.width)
  if movement.user is :pedestrian {
    if movement.stop_line is not none { fail Fault.crosswalk_with_stop_line(movement.name) }
    return Band.new(drawn, width, is_two_way: true)
  }

  name = movement.stop_line else fail Fault.needs_stop_line(movement.name)
  line = @stop_lines.first_where(line => line.name == name) else fail Fault.unknown_name(name)
  centre = drawn.beyond(line.ends[0].vector(), line.ends[1].vector())
    else fail Fault.misses_stop_line(movement.name, name)
  Band.new(centre, width, is_two_way: false)
}
