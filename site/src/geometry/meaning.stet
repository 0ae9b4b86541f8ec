// What the claims mean by crossing, area and being inside. These are the textbook definitions, and
// they call none of the code that's proved against them. Keep it so, or one slip could change both.
import ./point { Point }

// The spot `s / n` of the way along one segment, and the spot `t / n` of the way along another.
// They needn't be grid points.
pub spec data Shares { s: Int, t: Int, n: Int }

// Whether the segments from `a` to `b` and from `c` to `d` share a spot that isn't an end of both.
pub spec fn meet(a: Point, b: Point, c: Point, d: Point) -> Bool {
  any at: Shares { meet_at(a, b, c, d, at) }
}

pub spec fn meet_at(a: Point, b: Point, c: Point, d: Point, at: Shares) -> Bool {
  (s, t, n) = (at.s, at.t, at.n)
  (0 < n and 0 <= s <= n and 0 <= t <= n)
    and (n - s) * a.x + s * b.x == (n - t) * c.x + t * d.x
    and (n - s) * a.y + s * b.y == (n - t) * c.y + t * d.y
    and ((a != b and 0 < s < n) or (c != d and 0 < t < n))
}

// The corner that comes after this one.
pub spec fn after(ring: [Point], at: Int) -> Point {
  require 0 <= at < ring.size

  ring[if at + 1 == ring.size { 0 } else { at + 1 }]
}

// Twice a ring's area, by the shoelace formula. It's positive if the ring runs counterclockwise.
pub spec fn shoelace(ring: [Point]) -> Int {
  range_list(0, ring.size).sum(at => lace(ring[at], after(ring, at)))
}

pub spec fn lace(from: Point, to: Point) -> Int { from.x * to.y - to.x * from.y }

// How many times the ring goes counterclockwise round the point.
pub spec fn winding(point: Point, ring: [Point]) -> Int {
  range_list(0, ring.size).sum(at => passing_east(point, ring[at], after(ring, at)))
}

// It's 1 if the edge passes due east of the point on its way north, and -1 on its way south.
pub spec fn passing_east(point: Point, from: Point, to: Point) -> Int {
  side = lace(point, from) + lace(from, to) + lace(to, point)
  if from.y <= point.y < to.y and side > 0 { return 1 }
  if to.y <= point.y < from.y and side < 0 { -1 } else { 0 }
}

// The two ends are in line with the point, and aren't on the same side of it.
pub spec fn lies_on(point: Point, from: Point, to: Point) -> Bool {
  lace(point, from) + lace(from, to) + lace(to, point) == 0
    and (from.x - point.x) * (to.x - point.x) + (from.y - point.y) * (to.y - point.y) <= 0
}

pub spec fn is_clear_of(point: Point, ring: [Point]) -> Bool {
  every at in 0..ring.size { not lies_on(point, ring[at], after(ring, at)) }
}

// The point is on none of the rings, and together they go round it an odd number of times.
pub spec fn lies_inside(point: Point, rings: [[Point]]) -> Bool {
  (every ring in rings { is_clear_of(point, ring) })
    and rings.sum(ring => winding(point, ring)) % 2 != 0
}
