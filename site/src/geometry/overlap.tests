import ../test_support/sketches { points }

// There's a sketch for each region, with a "|" between its rings.
fn overlaps(sketches: [Str]) -> Bool {
  has_overlap(sketches.map(sketch => sketch.split('|').map(ring => points(ring))))
}

const county = "0,0 20,0 20,20 0,20"
const town = "5,5 9,5 9,9 5,9"
const hole = "5,9 9,9 9,5 5,5"

test "a town needs a hole in its county, and can't share it" {
  expect overlaps([county, town]) and overlaps([town, county])
  expect not overlaps(["{county} | {hole}", town]) and not overlaps([town, "{county} | {hole}"])
  expect overlaps(["{county} | {hole}", town, town])
}

test "a piece within a piece, a hole in nothing and a ring that runs backward all count" {
  expect overlaps([each("{county} | {town}", "10,0 40,0 40,40 | {hole}", hole)])
}

test "an empty map has no overlap" { expect not overlaps([]) }

type Small = Int where 0 <= it <= 5
type Boxes = List<(Small, Small, Small, Small)> where it.size <= 4

// The boxes are slanted, so that none of their edges is level, and may be a grid's width across.
test "boxes overlap just when they share a cell" (boxes: Boxes, is_huge: Bool) {
  scale = if is_huge { point.max_coordinate / 20 } else { 1 }
  bounds = boxes.map(((a, b, c, d)) => (min(a, c), min(b, d), max(a, c) + 1, max(b, d) + 1))
  regions: List<Region> = bounds.map(((west, south, east, north)) => [
    [(west, south), (east, south), (east, north), (west, north)].map(((x, y)) => Point {
      x: point.Coordinate((2 * x + y) * scale),
      y: point.Coordinate((x + 2 * y) * scale),
    }),
  ])

  var is_shared = false
  for x in 0..6 {
    for y in 0..6 {
      if bounds.count(it => it.0 <= x < it.2 and it.1 <= y < it.3) > 1 { is_shared = true }
    }
  }

  expect has_overlap(regions) == is_shared
}
