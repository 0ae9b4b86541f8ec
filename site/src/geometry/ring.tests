fn square(low: u8, high: u8) -> List<Point> {
  [(low, low), (high, low), (high, high), (low, high)].map(((x, y)) => Point { x, y })
}

test "area has a sign, and thickness doesn't" {
  expect area(square(2, 12)) == 100.0 and area(square(2, 12).reversed()) == -100.0
  expect thickness(square(2, 12).reversed(), Ruler {}) == 5.0
  expect thickness(square(2, 2), Ruler {}) == 0.0
}

test "a point in a hole or on an edge isn't inside" {
  (x, y) = (each(0..10), each(0..10))
  is_in_hole = 4 <= x <= 6 and 4 <= y <= 6
  expect is_inside(Point { x, y }, [square(1, 8), square(4, 6)])
    == (1 < x < 8 and 1 < y < 8 and not is_in_hole)
}

test "area stays exact for an outline that goes round the largest map thousands of times" {
  far = point.max_coordinate
  lap = [(0, 0), (far, 0), (far, far), (0, far)].map(((x, y)) => Point {
    x: point.Coordinate(x),
    y: point.Coordinate(y),
  })

  ring = List.filled_by(4 * 6000, at => lap[at % 4]) + square(0, 1)
  expect doubled_area(ring) == i128(2 * 6000) * far * far + 2
}
