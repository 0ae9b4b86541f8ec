// Where the grid's points go in a drawing.
import ../geometry/point { Point }
import ../input/grid { Grid }
import ../map/atlas { Atlas }
import ../phone/scale { Scale }

pub const width = 1000.0
pub const height = 700.0
const margin = 30.0
const tint_count = 6

pub data Frame { left: F64, bottom: F64, across: F64, up: F64 }

// The whole map, in the middle of the drawing.
pub fn Frame.fitting(grid: Grid) -> Frame {
  cell_width = grid.ruler().cell_width
  (wide, high) = (F64(grid.width) * cell_width, F64(grid.height))
  up = min((width - 2.0 * margin) / wide, (height - 2.0 * margin) / high)
  Frame {
    left: (width - wide * up) / 2.0,
    bottom: (height + high * up) / 2.0,
    across: up * cell_width,
    up,
  }
}

pub fn Frame.on_phone(scale: Scale) -> Frame {
  Frame { left: 0.0, bottom: scale.bottom(), across: scale.across(), up: scale.up() }
}

// A closer look, with the point at the origin.
pub fn Frame.magnified(self, point: Point, power: F64) -> Frame {
  (across, up) = (@across * power, @up * power)
  Frame { left: -F64(point.x) * across, bottom: F64(point.y) * up, across, up }
}

pub fn Frame.x(self, point: Point) -> F64 { (@left + F64(point.x) * @across).round_to(2) }
pub fn Frame.y(self, point: Point) -> F64 { (@bottom - F64(point.y) * @up).round_to(2) }

// These three give an SVG path's `d`.
pub fn Frame.line(self, points: [Point]) -> Text {
  "M" + points.map(point => "{@x(point)},{@y(point)}").join(" ")
}

pub fn Frame.shape(self, rings: [List<Point>]) -> Text {
  rings.map(points => "{@line(points)}Z").join("")
}

// One path can hold thousands of dots, since a round cap makes a dot of a line with no length.
pub fn Frame.dots(self, points: [Point]) -> Text {
  points.map(point => "{@line([point])}h0").join("")
}

// A tint for each district, which differs from its neighbors' unless they've used them all.
pub fn tints(atlas: Atlas) -> List<Int> {
  var earlier_neighbors = List.filled(atlas.districts.size, List<Size>())
  for line in atlas.borders {
    if line.left is some(left) and line.right is some(right) {
      earlier_neighbors[max(left, right)].push(min(left, right))
    }
  }

  var chosen = List<Int>()
  for district, neighbors in earlier_neighbors {
    choices = List.filled_by(tint_count, offset => (district + offset) % tint_count)
    tint =
      choices.first_where(it => not neighbors.any(other => chosen[other] == it)) else choices[0]
    chosen.push(tint)
  }

  chosen
}
