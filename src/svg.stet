// The junction as a drawing to scale, for paper or a browser.
import markup
import ./band { Bounds }
import ./curve
import ./junction { StopLine, User }
import ./plan { Plan }
import ./space { Vector }

// In pixels.
const longest_side = 760.0
const margin = 60.0

table user_color(user: User) -> Str {
  :car        => "#1565c0"
  :bicycle    => "#2e7d32"
  :pedestrian => "#8e24aa"
}

// Turns metres on the ground into pixels, with north at the top.
type Page { bounds: Bounds, scale: F64 }

fn Page.new(shown: Plan) -> Page {
  var corners = shown.routes.flat_map(route => [route.band.bounds.low, route.band.bounds.high])
  for line in shown.junction.stop_lines { corners.extend(line.ends.map(end => end.vector())) }
  bounds = Bounds.of(if corners.is_empty() { [Vector.zero()] } else { corners })

  // A drawing of less than 10 m isn't blown up to fill the page.
  Page { bounds, scale: longest_side / max((bounds.high - bounds.low).max_abs_component(), 10.0) }
}

fn Page.at(self, place: Vector) -> (Text, Text) {
  offset = Vector { x: place.x - @bounds.low.x, y: @bounds.high.y - place.y } * @scale
  (pixels(margin + offset.x), pixels(margin + offset.y))
}

fn pixels(count: F64) -> Text { count.to_fixed(2) }

fn Page.chain(self, places: [Vector]) -> Text {
  places.map(place => @at(place)).map(((x, y)) => "{x},{y}").join(" ")
}

fn Page.label(self, place: Vector, name: Str, color: Str) -> Html {
  (x, y) = @at(place)
  """
    <text x="{x}" y="{y}" dy="5" text-anchor="middle" font-weight="bold" fill="{color}" stroke="white" stroke-width="3" paint-order="stroke">{name}</text>

    """
}

fn Page.movement(self, shown: Plan, index: Size) -> Html {
  (ground, color) = (shown.routes[index].band, user_color(shown.junction.movements[index].user))
  (centre, width) = (@chain(ground.centre.points), pixels(ground.width * @scale))
  var heads = @arrowhead(ground.centre.at(ground.length), color)
  if ground.is_two_way {
    (start, heading) = ground.centre.at(0.0)
    heads.add(@arrowhead((start, -heading), color))
  }

  """
    <polyline points="{centre}" fill="none" stroke="{color}" stroke-width="{width}" stroke-opacity="0.18" stroke-linejoin="round"/>
    <polyline points="{centre}" fill="none" stroke="{color}" stroke-width="1.5"/>
    {heads}
    """
}

fn Page.arrowhead(self, pose: (Vector, Vector), color: Str) -> Html {
  (tip, heading) = pose
  (base, aside) = (tip - heading * (12.0 / @scale), heading.perpendicular() * (5.0 / @scale))
  """
    <polygon points="{@chain([tip, base + aside, base - aside])}" fill="{color}"/>

    """
}

fn Page.stop_line(self, line: StopLine) -> Html {
  (from, to) = (line.ends[0].vector(), line.ends[1].vector())
  name = @label(to + curve.unit(to - from) * (18.0 / @scale), line.name, "black")
  """
    <polyline points="{@chain([from, to])}" fill="none" stroke="black" stroke-width="5"/>
    {name}
    """
}

fn Page.worst_points(self, shown: Plan) -> List<Html> {
  var marks = List<Html>()
  for i, ending in shown.junction.movements {
    for j, starting in shown.junction.movements {
      conflict = shown.conflicts[i][j] else continue
      (x, y) = @at(conflict.place)
      marks.push("""
        <circle cx="{x}" cy="{y}" r="2.5" fill="#d32f2f"><title>{ending.name} to {starting.name}: {conflict.pause.seconds} s</title></circle>

        """)
    }
  }

  marks
}

fn Page.legend(self, y: F64) -> Html {
  metres = [5000, 2000, 1000, 500, 200, 100, 50, 20, 10, 5, 2].first_where(
    length => F64(length) * @scale <= 160.0
  ) else 1
  end = margin + F64(metres) * @scale
  """
    <polyline points="{margin},{pixels(y)} {pixels(end)},{pixels(y)}" fill="none" stroke="black" stroke-width="2"/>
    <text x="{pixels(end + 8.0)}" y="{pixels(y)}" dy="5">{metres} m. North is up. A red dot is the worst meeting point of a pause.</text>

    """
}

pub fn drawing(shown: Plan) -> Html {
  page = Page.new(shown)
  size = (page.bounds.high - page.bounds.low) * page.scale
  (width, height) = (pixels(longest_side + 2.0 * margin), pixels(size.y + 2.0 * margin + 20.0))

  var parts = List.filled_by(shown.routes.size, i => page.movement(shown, i))
  parts.append(shown.junction.stop_lines.map(line => page.stop_line(line)))
  parts.append(page.worst_points(shown))
  for i, place in shown.label_places(clearance: 30.0 / page.scale) {
    movement = shown.junction.movements[i]
    parts.push(page.label(place, movement.name, user_color(movement.user)))
  }

  parts.push(page.legend(size.y + 2.0 * margin))
  """
    <svg xmlns="http://www.w3.org/2000/svg" width="{width}" height="{height}" viewBox="0 0 {width} {height}" font-family="sans-serif" font-size="14">
    <rect width="100%" height="100%" fill="white"/>
    {parts}</svg>

    """
}
