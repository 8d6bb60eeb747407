// What the technician has drawn and typed. Nothing here is worked out from anything else.
import json { Json }
import ./band { Band }
import ./curve { Curve }
import ./pause { Timing }
import ./space { Metres, Point }

pub type Name = Text where is_name(it), "has to be one word"
pub type Width = Metres where 0.01 <= it <= 100

fn is_name(text: Str) -> Bool {
  not text.is_empty()
    and text.chars.all(char => not char.is_space() and not char.is_unsafe_to_print())
}

// A new movement starts with these figures, for the technician to replace with her own.
pub table User | title: Str     | prefix: Str | width: Width | timing: Timing {
  car          | "car path"     | "C"         | 3            | Timing { overrun: 3, length: 6, clearing_speed: 10, arriving_speed: 11.1 }
  bicycle      | "bicycle path" | "B"         | 1.5          | Timing { overrun: 1, length: 2, clearing_speed: 4, arriving_speed: 5 }
  pedestrian   | "crosswalk"    | "P"         | 4            | Timing { overrun: 0, length: 0, clearing_speed: 1.2, arriving_speed: 1.5 }
}

pub data StopLine { name: Name, ends: [Point; 2] }

pub data Movement {
  name: Name,
  user: User,
  // A crosswalk has none, and starts at both kerbs.
  stop_line: Name?,
  points: List<Point>,
  width: Width,
  timing: Timing,
}

// While both have green, `movement` gives way to `to`.
pub data Yield { movement: Name, to: Name }

// The movements that have green together, in the order that they were added.
pub type Members = List<Name>

pub type StageTime = Int where 1 <= it <= 300

// All of its members are green for `seconds`.
pub data Stage { members: Members, seconds: StageTime }

pub fn Stage.new(take members: Members = []) -> Stage { Stage { members, seconds: 10 } }

// The seconds that the cycle should take, or 0 for as few as it can.
pub type SetLength = Int where 0 <= it <= 600

pub data Junction {
  stop_lines: List<StopLine> = [],
  movements: List<Movement> = [],
  yields: List<Yield> = [],
  stages: List<Stage> = [],
  set_length: SetLength = 0,
}

pub Junction is Json {
  is_saved = true
  version = 2
  fn upgrade(take old: JunctionV1) -> Junction {
    Junction {
      stop_lines: old.stop_lines,
      movements: old.movements,
      yields: old.yields,
      stages: old.stages.map(members => Stage.new(members)),
    }
  }
}

// A junction as it was saved before stages had times.
data JunctionV1 {
  stop_lines: List<StopLine> = [],
  movements: List<Movement> = [],
  yields: List<Yield> = [],
  stages: List<Members> = [],
}

pub JunctionV1 is Json

// Why a junction can't be worked out.
pub type Fault =
  | name_used_twice(Name)
  | unknown_name(Name)
  | no_length(Name)
  | needs_stop_line(Name)
  | crosswalk_with_stop_line(Name)
  | misses_stop_line(Name, Name)
  | both_yield(Name, Name)
  | twice_in_stage(Name, Size)
  | marked_twice(Name, Name)

pub fn Fault.message(self) -> Text {
  match self {
    :name_used_twice(name) => "The name {name} is used twice."
    :unknown_name(name) => "{name} is mentioned, but isn't drawn."
    :no_length(name) => "{name} has to have some length."
    :needs_stop_line(name) => "{name} has to start at a stop line."
    :crosswalk_with_stop_line(name) => "{name} is a crosswalk, so it can't have a stop line."
    :misses_stop_line(name, line) => "{name} has to cross its stop line, {line}."
    :both_yield(one, other) => "{one} and {other} can't both yield to each other."
    :twice_in_stage(name, stage) => "{name} is in stage {stage + 1} twice."
    :marked_twice(one, other) => "{one} is marked twice to yield to {other}."
  }
}

pub fn Movement.new(name: Name, user: User, stop_line: Name?, points: [Point]) -> Movement {
  Movement { name, user, stop_line, points: copy points, width: user.width, timing: user.timing }
}

pub fn Junction.has_set_length(self) -> Bool { @set_length > 0 }

fn Junction.names(self) -> List<Name> {
  @stop_lines.map(line => line.name) + @movements.map(movement => movement.name)
}

pub fn Junction.movement_names(self) -> List<Text> {
  @movements.map(movement => Text(movement.name))
}

pub fn Junction.find_movement(self, name: Str) -> Size? {
  @movements.find_where(movement => movement.name == name)
}

// The first name such as C1 or C2 that isn't in use.
pub fn Junction.free_name(self, prefix: Str) -> Name {
  var number = 1
  taken = Set.of(@names())
  while taken.has("{prefix}{number}") { number += 1 }
  "{prefix}{number}"
}

pub fn Junction.all_points(self) -> List<Point> {
  @stop_lines.flat_map(line => copy line.ends[..])
    + @movements.flat_map(movement => movement.points)
}

pub spec fn has_no_repeats<T: Exact + Equal>(items: [T]) -> Bool {
  every j in 0..items.size {
    every i in 0..j { items[i] != items[j] }
  }
}

spec fn Junction.has_movement(self, name: Name) -> Bool {
  any movement in @movements { movement.name == name }
}

spec fn Junction.has_distinct_names(self) -> Bool {
  has_no_repeats(@stop_lines.map(line => line.name) + @movements.map(movement => movement.name))
}

spec fn Junction.has_valid_stages(self) -> Bool {
  every stage in @stages {
    has_no_repeats(stage.members) and every name in stage.members { @has_movement(name) }
  }
}

spec fn Junction.has_valid_marks(self) -> Bool {
  has_no_repeats(@yields) and every mark in @yields {
    @has_movement(mark.movement)
      and @has_movement(mark.to)
      and not any other in @yields { other.movement == mark.to and other.to == mark.movement }
  }
}

pub spec fn Junction.makes_sense(self) -> Bool {
  @has_distinct_names()
    and (every line in @stop_lines { line.ends[0] != line.ends[1] })
    and @has_valid_stages()
    and @has_valid_marks()
}

// Fails unless the junction makes sense apart from its paths' shapes, which `band` checks.
pub fn Junction.check(self) {
  claim succeeds == @makes_sense()

  @check_names()
  for line in @stop_lines {
    if line.ends[0] == line.ends[1] { fail Fault.no_length(line.name) }
  }

  @check_stages()
  @check_marks()
}

fn Junction.check_names(self) {
  claim succeeds == @has_distinct_names()

  names = @names()
  var seen = Set<Name>()
  for i, name in names {
    invariant has_no_repeats(names[..i])
    invariant every other: Name { seen.has(other) == names[..i].has(other) }

    if seen.has(name) { fail Fault.name_used_twice(name) }
    seen.add(name)
  }
}

fn Junction.check_stages(self) {
  claim succeeds == @has_valid_stages()

  for index, stage in @stages {
    for i, name in stage.members {
      if @find_movement(name) is none { fail Fault.unknown_name(name) }
      if stage.members[..i].has(name) { fail Fault.twice_in_stage(name, index) }
    }
  }
}

fn Junction.check_marks(self) {
  claim succeeds == @has_valid_marks()

  for i, mark in @yields {
    if @find_movement(mark.movement) is none { fail Fault.unknown_name(mark.movement) }
    if @find_movement(mark.to) is none { fail Fault.unknown_name(mark.to) }
    if @yields_to(mark.to, mark.movement) { fail Fault.both_yield(mark.movement, mark.to) }
    if @yields[..i].has(mark) { fail Fault.marked_twice(mark.movement, mark.to) }
  }
}

pub fn Junction.yields_to(self, movement: Name, to: Name) -> Bool {
  @yields.any(mark => mark.movement == movement and mark.to == to)
}

// Changes the name wherever it's used. `check` fails afterwards if the new one was taken.
pub fn Junction.rename(edit self, from: Name, to: Name) {
  for edit line in @stop_lines { swap_name(edit line.name, from, to) }
  for edit movement in @movements {
    swap_name(edit movement.name, from, to)
    if movement.stop_line == from { movement.stop_line = to }
  }

  for edit mark in @yields {
    swap_name(edit mark.movement, from, to)
    swap_name(edit mark.to, from, to)
  }

  for edit stage in @stages {
    for edit member in stage.members { swap_name(edit member, from, to) }
  }
}

fn swap_name(edit name: Name, from: Name, to: Name) {
  if name == from { name = to }
}

// Sets or clears a mark. Setting one replaces a mark that goes the other way.
pub fn Junction.toggle_yield(edit self, movement: Name, to: Name) {
  spec given = Yield { movement, to }
  spec opposite = Yield { movement: to, to: movement }
  claim @yields.has(given) != (old @yields).has(given)
  claim movement == to or not @yields.has(opposite)

  // No other pair gains or loses a mark.
  claim every other: Yield {
    if other != given and other != opposite { @yields.has(other) == (old @yields).has(other) }
  }

  was_marked = @yields_to(movement, to)
  @yields.retain(
    mark => mark != Yield { movement, to } and mark != Yield { movement: to, to: movement }
  )
  if not was_marked { @yields.push(Yield { movement, to }) }
}

// The movements that would never get green.
pub fn Junction.in_no_stage(self) -> List<Name> {
  claim every name: Name {
    result.has(name)
      == (@has_movement(name) and every stage in @stages { not stage.members.has(name) })
  }

  @movements
    .map(movement => movement.name)
    .filter(name => not @stages.any(stage => stage.members.has(name)))
}

pub fn Junction.toggle_in_stage(edit self, stage: Size, name: Name) {
  if @stages[stage].members.has(name) {
    @stages[stage].members.retain(member => member != name)
  } else {
    @stages[stage].members.push(name)
  }
}

// The curve through a movement's points: all of it for a crosswalk, and otherwise from its own stop
// line on. It's none if the movement can't be drawn.
pub spec fn centre_line(movement: Movement, stop_lines: [StopLine]) -> Curve? {
  whole = try Curve.through(movement.points)
  if movement.user is :pedestrian {
    return if movement.stop_line is none { whole } else { none }
  }

  line = stop_lines[try stop_lines.find_where(line => movement.stop_line == line.name)]
  whole.beyond(line.ends[0].vector(), line.ends[1].vector())
}

pub spec fn is_band_of(ground: Band, movement: Movement, stop_lines: [StopLine]) -> Bool {
  centre_line(movement, stop_lines) is some(centre)
    and identical(ground.centre, centre)
    and identical(ground.width, space.to_float(movement.width))
    and ground.is_two_way == (movement.user is :pedestrian)
}

// The ground that a movement covers, from its stop line on.
pub fn Junction.band(self, movement: Movement) -> Band {
  claim succeeds == (centre_line(movement, @stop_lines) is not none)
  claim if succeeds { is_band_of(result, movement, @stop_lines) }

  drawn = Curve.through(movement.points) else fail Fault.no_length(movement.name)
  width = space.to_float(movement.width)
  if movement.user is :pedestrian {
    if movement.stop_line is not none { fail Fault.crosswalk_with_stop_line(movement.name) }
    return Band.new(drawn, width, is_two_way: true)
  }

  name = movement.stop_line else fail Fault.needs_stop_line(movement.name)
  line = @stop_lines.first_where(line => line.name == name) else fail Fault.unknown_name(name)
  centre = drawn.beyond(line.ends[0].vector(), line.ends[1].vector())
    else fail Fault.misses_stop_line(movement.name, name)
  Band.new(centre, width, is_two_way: false)
}
