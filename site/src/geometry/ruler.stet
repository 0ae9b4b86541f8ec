// Distances on the grid, in the heights of its cells.
import ./point { Point }

// Away from the equator, a degree of longitude is shorter than one of latitude. So a cell is only
// `cell_width` times as wide as it is high.
pub data Ruler { cell_width: F64 = 1.0 }

pub fn Ruler.distance(self, a: Point, b: Point) -> F64 {
  (across, up) = (F64(b.x - a.x) * @cell_width, F64(b.y - a.y))
  (across * across + up * up).sqrt()
}

// Where the segment comes nearest to the point, from 0 at `a` to 1 at `b`.
pub fn Ruler.along(self, point: Point, a: Point, b: Point) -> F64 {
  if a == b { return 0.0 }
  (across, up) = (F64(b.x - a.x) * @cell_width, F64(b.y - a.y))
  reach = F64(point.x - a.x) * @cell_width * across + F64(point.y - a.y) * up
  (reach / (across * across + up * up)).clamp(0.0, 1.0)
}

pub fn Ruler.distance_to_segment(self, point: Point, a: Point, b: Point) -> F64 {
  share = @along(point, a, b)
  across = (F64(point.x - a.x) - share * F64(b.x - a.x)) * @cell_width
  up = F64(point.y - a.y) - share * F64(b.y - a.y)
  (across * across + up * up).sqrt()
}
