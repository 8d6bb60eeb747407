// The part of the ground that's on the screen, and the cursor in it.
//
// A terminal's cell is about twice as tall as it's wide, so a column is one step across and a row
// is two steps down.
import ./space { Metres, Point, Vector }

const steps: [Metres; 10] = [0.01, 0.05, 0.1, 0.25, 0.5, 1, 2, 5, 20, 200]
const closest_fit: Metres = 0.25

type Zoom = Int where 0 <= it < steps.size

pub type Camera { pub cursor: Point = space.origin, centre: Point = space.origin, zoom: Zoom = 4 }

pub fn Camera.new() -> Camera { Camera {} }

// How far the cursor moves at one key press.
pub fn Camera.step(self) -> Metres { steps[@zoom] }

pub fn Camera.zoom_in(edit self) { (@zoom, @centre) = (max(@zoom - 1, 0), @cursor) }

pub fn Camera.zoom_out(edit self) { (@zoom, @centre) = (min(@zoom + 1, steps.size - 1), @cursor) }

// The place that's this many steps from the cursor, unless it's off the sheet.
pub fn Camera.beside_cursor(self, steps_east: Int, steps_north: Int) -> Point? {
  @cursor.moved(@step() * steps_east, @step() * steps_north)
}

// Scrolls as little as will bring the cursor onto a screen of this size.
pub fn Camera.follow_cursor(edit self, columns: Size, rows: Size) {
  across = @step() * max(columns / 2 - 3, 0)
  down = @step() * max(rows - 4, 0)
  @centre = Point {
    x: @centre.x.clamp(@cursor.x - across, @cursor.x + across),
    y: @centre.y.clamp(@cursor.y - down, @cursor.y + down),
  }
}

// The place at the top left corner of a screen of this size. The cursor is in the middle of a step.
pub fn Camera.top_left(self, columns: Size, rows: Size) -> Vector {
  steps_away = Vector { x: -F64(columns / 2) - 0.5, y: F64(rows) + 0.5 }
  @centre.vector() + steps_away * space.to_float(@step())
}

// Zooms in as far as will keep all of these points on a screen of this size, and centres them.
pub fn Camera.fit(edit self, points: [Point], columns: Size, rows: Size) {
  (xs, ys) = (points.map(point => point.x), points.map(point => point.y))
  (west, east) = (xs.min() else return, xs.max() else return)
  (south, north) = (ys.min() else return, ys.max() else return)
  fits = steps.find_where(step => {
    step >= closest_fit
      and east - west <= step * (columns - 8)
      and north - south <= step * (2 * rows - 4)
  })

  @zoom = fits else (steps.size - 1)
  @centre = Point { x: round_middle(west, east), y: round_middle(south, north) }
  @cursor = @centre
}

// On a whole metre, so that the cursor goes on from there in round numbers.
fn round_middle(low: Metres, high: Metres) -> Metres {
  Metres((low + high).div(2, :down).to_int(:half_even))
}

test "the cursor is always brought onto the screen" (
  cursor: Point,
  zoom: Zoom,
  columns: u8,
  rows: u8,
) {
  var camera = Camera { cursor, zoom }
  (width, height) = (Int(columns) + 1, Int(rows) + 1)
  camera.follow_cursor(width, height)
  seen = (cursor.vector() - camera.top_left(width, height)) / space.to_float(camera.step())
  expect 0.0 <= seen.x < F64(width) and 0.0 <= -seen.y < F64(2 * height)
}
