part of ring

// The code counts the edges that pass below a point, and the definition counts those to its east.
// This is 1 for an edge that passes below on its way east, and -1 on its way west.
pub spec fn passing_below(point: Point, from: Point, to: Point) -> Int {
  if from.x <= point.x < to.x and turn(from, to, point) > 0 { return 1 }
  if to.x <= point.x < from.x and turn(to, from, point) > 0 { -1 } else { 0 }
}

pub spec fn winding_below(point: Point, ring: [Point]) -> Int {
  range_list(0, ring.size).sum(at => passing_below(point, ring[at], after(ring, at)))
}

// The two counts agree, since a ring leaves the quarter to the point's southeast as often as it
// enters it.
pub proof fn either_ray_will_do(point: Point, ring: [Point]) {
  require is_clear_of(point, ring)
  claim winding_below(point, ring) == winding(point, ring)

  if ring.size > 0 { rays_differ_by_ends(point, ring, ring.size) }
}

proof fn rays_differ_by_ends(point: Point, ring: [Point], count: Int) {
  require is_clear_of(point, ring) and 1 <= count <= ring.size
  claim range_list(0, count).sum(at => passing_below(point, ring[at], after(ring, at)))
      - range_list(0, count).sum(at => passing_east(point, ring[at], after(ring, at)))
    == southeast(point, after(ring, count - 1)) - southeast(point, ring[0])

  an_edge_enters_or_leaves(point, ring[count - 1], after(ring, count - 1))
  if count > 1 { rays_differ_by_ends(point, ring, count - 1) }
}

spec fn southeast(point: Point, corner: Point) -> Int {
  if corner.x > point.x and corner.y <= point.y { 1 } else { 0 }
}

proof fn an_edge_enters_or_leaves(point: Point, from: Point, to: Point) {
  require not lies_on(point, from, to)
  claim passing_below(point, from, to) - passing_east(point, from, to)
    == southeast(point, to) - southeast(point, from)
}

proof fn being_on_an_edge(point: Point, from: Point, to: Point) {
  claim point.is_on(from, to) == lies_on(point, from, to)

  if turn(from, to, point) == 0 {
    axes_agree(from.x - point.x, from.y - point.y, to.x - point.x, to.y - point.y)
  }
}

// Two arrows along one line that point apart do so along both axes.
proof fn axes_agree(x1: Int, y1: Int, x2: Int, y2: Int) {
  require x1 * y2 == x2 * y1
  claim (x1 * x2 + y1 * y2 <= 0)
    == (min(x1, x2) <= 0 <= max(x1, x2) and min(y1, y2) <= 0 <= max(y1, y2))
}
