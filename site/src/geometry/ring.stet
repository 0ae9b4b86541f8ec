// A ring is a list of points whose last one joins back to its first.
import ./meaning { after, is_clear_of, lace, lies_inside, lies_on, passing_east, shoelace, winding }
import ./point { Point, turn }
import ./ruler { Ruler }

part ring_proofs

// Twice the area, which is a whole number. It's positive if the ring runs counterclockwise.
pub fn doubled_area(ring: [Point]) -> i128 {
  claim result == shoelace(ring)

  if ring.size < 2 { return 0 }
  var doubled: i128 = 0
  for at in 2..ring.size {
    invariant doubled
      == range_list(0, at - 1).sum(i => lace(ring[i], after(ring, i))) + lace(ring[at - 1], ring[0])

    doubled += turn(ring[0], ring[at - 1], ring[at])
  }

  doubled
}

pub fn area(ring: [Point]) -> F64 { F64(doubled_area(ring)) / 2.0 }

// Roughly how wide the ring is. For a long strip, that's the distance across it.
pub fn thickness(ring: [Point], ruler: Ruler) -> F64 {
  var perimeter = 0.0, previous = ring.last() else return 0.0
  for point in ring {
    perimeter += ruler.distance(previous, point)
    previous = point
  }

  if perimeter == 0.0 { 0.0 } else { 2.0 * area(ring).abs() * ruler.cell_width / perimeter }
}

// Whether the ring goes round the spot halfway from `a` to `b`, which mustn't be on the ring. It
// counts the edges that pass below that spot.
pub fn surrounds_midpoint(ring: [Point], a: Point, b: Point) -> Bool {
  claim if a == b { result == (winding_below(a, ring) % 2 != 0) }

  var is_inside = false
  for at, from in ring {
    invariant if a == b {
      is_inside == (range_list(0, at).sum(i => passing_below(a, ring[i], after(ring, i))) % 2 != 0)
    }

    to = ring[if at + 1 == ring.size { 0 } else { at + 1 }]
    if passes_below(from, to, a, b) or passes_below(to, from, a, b) { is_inside = not is_inside }
  }

  is_inside
}

// Whether the edge from `west` to `east` is straight below the spot halfway from `a` to `b`. Its
// east end doesn't count, so that where two edges meet, just one of them does.
pub fn passes_below(west: Point, east: Point, a: Point, b: Point) -> Bool {
  2 * west.x <= a.x + b.x < 2 * east.x and turn(west, east, a) + turn(west, east, b) > 0
}

// Whether the point is in the shape that these rings bound, and not in a hole or on an edge.
pub fn is_inside(point: Point, rings: [List<Point>]) -> Bool {
  claim result == lies_inside(point, rings)

  var is_within = false
  for at, ring in rings {
    invariant every earlier in rings[..at] { is_clear_of(point, earlier) }

    if is_on_edge(point, ring) { return false }
    proof either_ray_will_do(point, ring)
    if surrounds_midpoint(ring, point, point) { is_within = not is_within }
  }

  is_within
}

fn is_on_edge(point: Point, ring: [Point]) -> Bool {
  claim result == not is_clear_of(point, ring)

  for at, corner in ring {
    proof being_on_an_edge(point, corner, after(ring, at))
    if point.is_on(corner, ring[if at + 1 == ring.size { 0 } else { at + 1 }]) { return true }
  }

  false
}

pub data Bounds { west: Int, south: Int, east: Int, north: Int }

pub fn Bounds.of(points: [Point]) -> Bounds {
  require points.size > 0

  var west: Int = points[0].x, east = west, south: Int = points[0].y, north = south
  for point in points {
    (west, east) = (min(west, point.x), max(east, point.x))
    (south, north) = (min(south, point.y), max(north, point.y))
  }

  Bounds { west, south, east, north }
}

// These bounds, and all that the ruler puts within `margin` of them.
pub fn Bounds.grown(self, margin: F64, ruler: Ruler) -> Bounds {
  (across, up) = (whole_cells(margin / ruler.cell_width), whole_cells(margin))
  Bounds { west: @west - across, south: @south - up, east: @east + across, north: @north + up }
}

fn whole_cells(margin: F64) -> Int { margin.ceil().to_int() else panic("a margin is finite") }

pub fn Bounds.between(a: Point, b: Point) -> Bounds {
  Bounds { west: min(a.x, b.x), south: min(a.y, b.y), east: max(a.x, b.x), north: max(a.y, b.y) }
}

pub fn Bounds.overlaps(self, other: Bounds) -> Bool {
  @west <= other.east and other.west <= @east and @south <= other.north and other.south <= @north
}
