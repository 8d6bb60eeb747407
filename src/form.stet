// Figures that are typed: a thing's name, a movement's width and speeds, a stage's time, the
// cycle's length, or a place for the cursor.
import ./junction { Junction, Name, SetLength, StageTime, Width }
import ./pause { MetresASecond, Overrun, Seconds, Speed, Timing, UserLength }
import ./space { Coordinate, Metres, Point }
import ./things { Thing }

pub table Field  | title: Str                | allowed: Str {
  new_name       | "Name"                    | "one word"
  width          | "Width (m)"               | "0.01 to 100, with two decimals at most"
  clearing_speed | "Clearing speed (m/s)"    | "0.01 to 100, with two decimals at most"
  arriving_speed | "Arriving speed (m/s)"    | "0.01 to 100, with two decimals at most"
  overrun        | "Overrun after green (s)" | "0 to 100, with two decimals at most"
  length         | "Length of a user (m)"    | "0 to 1000, with two decimals at most"
  x              | "x, to the east (m)"      | "-10000 to 10000, with two decimals at most"
  y              | "y, to the north (m)"     | "-10000 to 10000, with two decimals at most"
  stage_time     | "Time (s)"                | "whole seconds from 1 to 300"
  set_length     | "Set length (s)"          | "whole seconds from 1 to 600, or 0 for none"
}

// If nothing is typed, the field keeps its current value.
pub data Entry { field: Field, current: Text, typed: Text = "" }

pub type Subject = place | thing(Thing) | stage(Size) | cycle

pub data Form { title: Text, subject: Subject, entries: List<Entry>, problem: Text = "" }

pub data Invalid { field: Field }

pub fn Invalid.message(self) -> Text { "{@field.title} has to be {@field.allowed}." }

pub fn Form.for_place(cursor: Point) -> Form {
  entries: List<Entry> = [
    Entry { field: :x, current: "{cursor.x}" },
    Entry { field: :y, current: "{cursor.y}" },
  ]
  Form { title: "Go to", subject: :place, entries }
}

pub fn Form.for_thing(drawn: Junction, thing: Thing) -> Form {
  name = things.name(drawn, thing)
  var entries: List<Entry> = [Entry { field: :new_name, current: name }]
  if thing is :movement(i) {
    (width, timing) = (drawn.movements[i].width, drawn.movements[i].timing)
    entries.append([
      Entry { field: :width, current: "{width}" },
      Entry { field: :clearing_speed, current: "{timing.clearing_speed}" },
      Entry { field: :arriving_speed, current: "{timing.arriving_speed}" },
      Entry { field: :overrun, current: "{timing.overrun}" },
      Entry { field: :length, current: "{timing.length}" },
    ])
  }

  Form { title: "Edit {name}", subject: :thing(thing), entries }
}

pub fn Form.for_stage(drawn: Junction, stage: Size) -> Form {
  entries: List<Entry> = [Entry { field: :stage_time, current: "{drawn.stages[stage].seconds}" }]
  Form { title: "Edit stage {stage + 1}", subject: :stage(stage), entries }
}

pub fn Form.for_cycle(drawn: Junction) -> Form {
  entries: List<Entry> = [Entry { field: :set_length, current: "{drawn.set_length}" }]
  Form { title: "Set the cycle's length, or 0 for none", subject: :cycle, entries }
}

fn Form.text(self, field: Field) -> Str {
  entry = @entries.first_where(entry => entry.field == field) else panic("this form has that field")
  if entry.typed.is_blank() { entry.current[..] } else { entry.typed.trim() }
}

// Fails unless the field holds a D that `in_range` takes.
fn Form.number<D: Decimal, T: Plain>(self, field: Field, in_range: fn(D) -> T?) -> T {
  number = D.read(@text(field)) else fail Invalid { field }
  in_range(number) else fail Invalid { field }
}

pub fn Form.place(self) -> Point {
  Point {
    x: @number(:x, (n: Metres) => Coordinate.of(n)),
    y: @number(:y, (n: Metres) => Coordinate.of(n)),
  }
}

pub fn Form.stage_time(self) -> StageTime {
  seconds = @text(:stage_time).to_int() else fail Invalid { field: :stage_time }
  StageTime.of(seconds) else fail Invalid { field: :stage_time }
}

pub fn Form.set_length(self) -> SetLength {
  seconds = @text(:set_length).to_int() else fail Invalid { field: :set_length }
  SetLength.of(seconds) else fail Invalid { field: :set_length }
}

// Returns the junction with the thing's figures as they were typed.
pub fn Form.applied(self, take drawn: Junction, thing: Thing) -> Junction {
  name = Name.of(Text(@text(:new_name))) else fail Invalid { field: :new_name }
  drawn.rename(things.name(drawn, thing), name)
  if thing is :movement(i) {
    drawn.movements[i].width = @number(:width, (n: Metres) => Width.of(n))
    drawn.movements[i].timing = Timing {
      clearing_speed: @number(:clearing_speed, (n: MetresASecond) => Speed.of(n)),
      arriving_speed: @number(:arriving_speed, (n: MetresASecond) => Speed.of(n)),
      overrun: @number(:overrun, (n: Seconds) => Overrun.of(n)),
      length: @number(:length, (n: Metres) => UserLength.of(n)),
    }
  }

  drawn
}
