part of crossing

proof fn crossing_is_mutual(one: Segment, other: Segment) {
  claim one.crosses(other) == other.crosses(one)
}

// This checks `cross` against what crossing means. If the spot `s / n` of the way from `a` to `b`
// is also `t / n` of the way from `c` to `d`, then `cross` notices, even between grid points.
pub proof fn a_shared_spot_is_a_crossing(
  a: Point,
  b: Point,
  c: Point,
  d: Point,
  s: Int,
  t: Int,
  n: Int,
) {
  require a != b and c != d and 0 < s < n and 0 < t < n
  require (n - s) * a.x + s * b.x == (n - t) * c.x + t * d.x
  require (n - s) * a.y + s * b.y == (n - t) * c.y + t * d.y
  claim cross(a, b, c, d)

  spans_overlap(a.x, b.x, c.x, d.x, s, t, n)
  spans_overlap(a.y, b.y, c.y, d.y, s, t, n)
  ends_straddle(a, b, c, d, s, t, n)
  ends_straddle(c, d, a, b, t, s, n)
  if turn(a, b, c) == 0 or turn(c, d, a) == 0 {
    lines_coincide(a, b, c, d)
    lines_coincide(c, d, a, b)
    one_axis_decides(a, b, c)
    one_axis_decides(a, b, d)
    one_axis_decides(c, d, a)
    one_axis_decides(c, d, b)
  }
}

proof fn spans_overlap(a: Int, b: Int, c: Int, d: Int, s: Int, t: Int, n: Int) {
  require 0 < s < n and 0 < t < n and (n - s) * a + s * b == (n - t) * c + t * d
  claim if a == b and c == d { a == c } else { min(a, b) < max(c, d) and min(c, d) < max(a, b) }

  blend_is_between(a, b, s, n)
  blend_is_between(c, d, t, n)
}

proof fn blend_is_between(a: Int, b: Int, s: Int, n: Int) {
  require 0 < s < n
  claim if a < b { n * a < (n - s) * a + s * b < n * b }
  claim if b < a { n * b < (n - s) * a + s * b < n * a }
  claim if a == b { n * a == (n - s) * a + s * b }
}

proof fn ends_straddle(a: Point, b: Point, c: Point, d: Point, s: Int, t: Int, n: Int) {
  require 0 < t < n
  require (n - s) * a.x + s * b.x == (n - t) * c.x + t * d.x
  require (n - s) * a.y + s * b.y == (n - t) * c.y + t * d.y
  claim are_opposite(turn(a, b, c), turn(a, b, d)) or turn(a, b, c) == turn(a, b, d) == 0

  prove (n - t) * turn(a, b, c) + t * turn(a, b, d) == 0
}

proof fn lines_coincide(a: Point, b: Point, c: Point, d: Point) {
  require a != b
  claim if turn(a, b, c) == 0 and turn(a, b, d) == 0 { turn(c, d, a) == 0 and turn(c, d, b) == 0 }

  prove (b.x - a.x) * turn(c, d, a) == (c.x - a.x) * turn(a, b, d) - (d.x - a.x) * turn(a, b, c)
  prove (b.y - a.y) * turn(c, d, a) == (c.y - a.y) * turn(a, b, d) - (d.y - a.y) * turn(a, b, c)
  prove turn(c, d, b) == turn(c, d, a) + turn(a, b, c) - turn(a, b, d)
}

// For a point on the line through `a` and `b`, one coordinate says where along it the point is.
proof fn one_axis_decides(a: Point, b: Point, p: Point) {
  require turn(a, b, p) == 0
  claim if a.x != b.x and min(a.x, b.x) <= p.x <= max(a.x, b.x) { p.is_on(a, b) }
  claim if a.y != b.y and min(a.y, b.y) <= p.y <= max(a.y, b.y) { p.is_on(a, b) }

  prove (b.x - a.x) * (p.y - a.y) == (b.y - a.y) * (p.x - a.x)
  prove (b.x - a.x) * (b.y - p.y) == (b.y - a.y) * (b.x - p.x)
}
