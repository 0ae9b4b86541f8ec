// The simplifier and the check on it both measure with this ruler, so here it's compared with a
// formula that has only whole numbers. Cells are `quarters / 4` as wide as they are high.
fn exact_distance(point: Point, a: Point, b: Point, quarters: Int) -> F64 {
  (px, py) = (i128((point.x - a.x) * quarters), i128((point.y - a.y) * 4))
  (bx, by) = (i128((b.x - a.x) * quarters), i128((b.y - a.y) * 4))
  (reach, length) = (px * bx + py * by, bx * bx + by * by)
  squared = if reach <= 0 {
    F64(px * px + py * py)
  } else if reach >= length {
    F64((px - bx) * (px - bx) + (py - by) * (py - by))
  } else {
    F64((px * by - py * bx) * (px * by - py * bx)) / F64(length)
  }

  squared.sqrt() / 4.0
}

type Quarters = Int where 1 <= it <= 4

test "the distance to a segment is right to a millionth of a cell" (
  point: Point,
  a: Point,
  b: Point,
  quarters: Quarters,
) {
  ruler = Ruler { cell_width: F64(quarters) / 4.0 }
  expect (ruler.distance_to_segment(point, a, b) - exact_distance(point, a, b, quarters)).abs()
    < 1e-6
  expect (ruler.distance(point, a) - exact_distance(point, a, a, quarters)).abs() < 1e-6
}
