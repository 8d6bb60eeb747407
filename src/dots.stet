// A grid of Braille dots over a part of the ground. A cell has two dots across and four down, which
// makes them about square.
import extra/tui { Frame, Style }
import ./band { Band, Bounds }
import ./camera { Camera }
import ./space { Vector }

// The bit for each dot of a Braille character, by its row and column.
const dot_bits: [[u32; 2]; 4] = [[0x01, 0x08], [0x02, 0x10], [0x04, 0x20], [0x40, 0x80]]
const blank_braille: u32 = 0x2800

// A cell has one style, which is that of the last dot to be set in it.
type Cell { bits: u32 = 0, style: Style = Style {} }

pub type Dots {
  columns: Size,
  rows: Size,
  top_left: Vector,
  pub readonly metres_a_dot: F64,
  cells: List<Cell>,
  // For each dot, the number of the last band that covered it, or 0.
  covered_by: List<Int>,
  band_count: Int = 0,
}

pub fn Dots.new(camera: Camera, columns: Size, rows: Size) -> Dots {
  Dots {
    columns,
    rows,
    top_left: camera.top_left(columns, rows),
    metres_a_dot: space.to_float(camera.step()) / 2.0,
    cells: List.filled(columns * rows, Cell {}),
    covered_by: List.filled(8 * columns * rows, 0),
  }
}

fn Dots.to_dots(self, place: Vector) -> Vector {
  Vector { x: place.x - @top_left.x, y: @top_left.y - place.y } / @metres_a_dot
}

// The column and row of the cell that shows a place. They may be off the screen.
pub fn Dots.cell_at(self, place: Vector) -> (Int, Int) {
  dot = @to_dots(place)
  (whole(dot.x / 2.0), whole(dot.y / 4.0))
}

// Round numbers fall between two dots, where the noise in a float would make a straight line
// ragged.
fn whole(dots: F64) -> Int { (dots + 1e-4).floor().to_int_clamped() }

// Returns none for a dot that's off the screen.
fn Dots.index(self, x: Int, y: Int) -> Int? {
  if 0 <= x < 2 * @columns and 0 <= y < 4 * @rows { y * 2 * @columns + x } else { none }
}

pub fn Dots.set(edit self, x: Int, y: Int, style: Style) {
  if @index(x, y) is none { return }
  edit cell = @cells[y / 4 * @columns + x / 2]
  cell = Cell { bits: cell.bits | dot_bits[y % 4][x % 2], style }
}

pub fn Dots.line(edit self, from: Vector, to: Vector, style: Style) {
  (start, end) = (@to_dots(from), @to_dots(to))
  is_wide = (end.x - start.x).abs() >= (end.y - start.y).abs()
  (first, last, size) = if is_wide {
    (start.x, end.x, 2 * @columns)
  } else {
    (start.y, end.y, 4 * @rows)
  }

  // Only the part on the screen is visited, since a line can be millions of dots long.
  for along in max(whole(min(first, last)), 0)..min(whole(max(first, last)) + 1, size) {
    share = if first == last {
      0.0
    } else {
      ((F64(along) + 0.5 - first) / (last - first)).clamp(0.0, 1.0)
    }

    dot = start.mix(end, share)
    if is_wide { @set(along, whole(dot.y), style) } else { @set(whole(dot.x), along, style) }
  }
}

// Draws a band's outline, and returns its dots that an earlier band had covered.
pub fn Dots.outline(edit self, band: Band, style: Style) -> List<(Int, Int)> {
  @band_count += 1
  var inside = List<(Int, Int)>(), shared = List<(Int, Int)>()
  for tile in band.tiles {
    (low, high) = (@to_dots(tile.bounds.low), @to_dots(tile.bounds.high))
    for y in max(whole(high.y), 0)..min(whole(low.y) + 1, 4 * @rows) {
      for x in max(whole(low.x), 0)..min(whole(high.x) + 1, 2 * @columns) {
        edit coverer = @covered_by[y * 2 * @columns + x]
        middle = @top_left + Vector { x: F64(x) + 0.501, y: -F64(y) - 0.501 } * @metres_a_dot
        if coverer == @band_count or not tile.covers(middle) { continue }
        if coverer != 0 { shared.push((x, y)) }
        coverer = @band_count
        inside.push((x, y))
      }
    }
  }

  for (x, y) in inside {
    is_edge = [(x - 1, y), (x + 1, y), (x, y - 1), (x, y + 1)].any(((beside_x, beside_y)) => {
      @index(beside_x, beside_y) is some(beside) and @covered_by[beside] != @band_count
    })

    if is_edge { @set(x, y, style) }
  }

  shared
}

pub fn Dots.put(self, edit frame: Frame) {
  for i, cell in @cells {
    if cell.bits == 0 { continue }
    glyph = Char.of(blank_braille + cell.bits) else panic("all 256 patterns are characters")
    frame.put(i % @columns, i / @columns, "{glyph}", cell.style)
  }
}
