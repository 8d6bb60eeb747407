// Earlier versions took a corner to be a few chords. So a junction that they saved may have a stop
// line that met a path's chords but misses its arc, and that junction still has to open.
import ./curve { Curve, angle_between, unit }
import ./junction { Junction, Name, StopLine }
import ./space { Metres, Point, Vector }

// These are the figures that those versions used.
const turn_per_chord = 0.0873
const shortest_chord = 0.0001
const slack = 1e-9

// Lengthens each such stop line until it crosses all of its paths, and returns their names.
pub fn lengthen_stop_lines(edit drawn: Junction) -> List<Name> {
  // Every file is opened through this, so it changes only the ends of the lines that it names.
  claim drawn == Junction { ..old drawn, stop_lines: drawn.stop_lines }
  claim drawn.stop_lines.size == old drawn.stop_lines.size
  claim every i, line in drawn.stop_lines {
    was = (old drawn).stop_lines[i]
    line.name == was.name and (line == was or result.has(line.name))
  }

  var names = List<Name>()
  for edit line in drawn.stop_lines {
    paths = drawn.movements
      .filter(movement => movement.stop_line == line.name)
      .map(movement => movement.points)
    if crosses_all(line, paths) or not paths.all(path => crosses_chords(line, chords(path))) {
      continue
    }

    line = lengthened(line, paths) else continue
    names.push(line.name)
  }

  names
}

fn crosses_all(line: StopLine, paths: [List<Point>]) -> Bool {
  (from, to) = (line.ends[0].vector(), line.ends[1].vector())
  paths.all(path => Curve.through(path)?.beyond(from, to) is not none)
}

// Tries 1 cm more at each end, then 2 cm, and so on up to the size of the sheet.
fn lengthened(line: StopLine, paths: [List<Point>]) -> StopLine? {
  claim if result is some(longer) { longer.name == line.name }

  along = unit(line.ends[1].vector() - line.ends[0].vector())

  // A line that runs along its path has to be moved sideways as well.
  ways = [along, along + along.perpendicular(), along - along.perpendicular()]
  for doublings in 0..22 {
    extra = F64(1 << doublings)
    for back in ways {
      for on in ways {
        ends = [moved(line.ends[0], -back * extra), moved(line.ends[1], on * extra)]
        longer = StopLine { ..line, ends }
        if crosses_all(longer, paths) { return longer }
      }
    }
  }

  none
}

// An end that would leave the sheet stays where it is.
fn moved(end: Point, centimetres: Vector) -> Point {
  (east, north) = (centimetres.x.round().to_int_clamped(), centimetres.y.round().to_int_clamped())
  end.moved(Metres.units(east), Metres.units(north)) else end
}

fn chords(path: [Point]) -> List<Vector> {
  corners = distinct(path.map(point => point.vector()))
  var places = copy corners.first_items(1)
  for i in 1..corners.size - 1 {
    (back, ahead) = (corners[i - 1] - corners[i], corners[i + 1] - corners[i])
    reach = min(
      back.length() * if i == 1 { 1.0 } else { 0.5 },
      ahead.length() * if i == corners.size - 2 { 1.0 } else { 0.5 },
    )
    turn = angle_between(-back, ahead).abs()
    count = (turn / turn_per_chord).ceil().to_int_clamped(1)
    for chord in 0..=count {
      t = F64(chord) / F64(count)
      (start, end) = ((1.0 - t) * (1.0 - t), t * t)
      total = start + 2.0 * t * (1.0 - t) * (turn / 2.0).cos() + end
      places.push(corners[i] + (unit(back) * start + unit(ahead) * end) * (reach / total))
    }
  }

  places.extend(corners.last_items(1))
  distinct(places)
}

fn distinct(places: [Vector]) -> List<Vector> {
  var kept = List<Vector>()
  for place in places {
    if kept.last() is some(last) and (place - last).length() < shortest_chord { continue }
    kept.push(place)
  }

  kept
}

// The first chord counts however far it's drawn back.
fn crosses_chords(line: StopLine, places: [Vector]) -> Bool {
  (from, across) = (line.ends[0].vector(), line.ends[1].vector() - line.ends[0].vector())
  for i in 1..places.size {
    (offset, chord) = (from - places[i - 1], places[i] - places[i - 1])
    slant = chord.cross(across)
    if slant.abs() <= slack * chord.length() * across.length() { continue }

    (along_chord, along_line) = (offset.cross(across) / slant, offset.cross(chord) / slant)
    is_on_chord = along_chord <= 1.0 + slack and (i == 1 or along_chord >= -slack)
    if is_on_chord and -slack <= along_line <= 1.0 + slack {
      return i < places.size - 1 or chord.length() * (1.0 - along_chord) >= shortest_chord
    }
  }

  false
}
