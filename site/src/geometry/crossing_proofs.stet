part of crossing

// This checks `cross` against what crossing means. If the spot `s / n` of the way from `a` to `b`
// is also `t / n` of the way from `c` to `d`, then `cross` notices, even between grid points.
pub proof fn a_shared_spot_is_a_crossing(
  a: Point,
  b: Point,
  c: Point,
  d: Point,
  s: Int,
  t: Int,
  n: Int,
) {
  require a != b and c != d and 0 < s < n and 0 < t < n
  require (n - s) * a.x + s * b.x == (n - t) * c.x + t * d.x
  require (n - s) * a.y + s * b.y == (n - t) * c.y + t * d.y
  claim cross(a, b, c, d)

  spans_overlap(a.x, b.x, c.x, d.x, s, t, n)
  spans_overlap(a.y, b.y, c.y, d.y, s, t, n)
  ends_straddle(a, b, c, d, s, t, n)
  ends_straddle(c, d, a, b, t, s, n)

  // If the segments are on one line, an end of one of them is on the other.
  if turn(a, b, c) == 0 or turn(c, d, a) == 0 {
    one_axis_decides(a, b, c)
    one_axis_decides(a, b, d)
    one_axis_decides(c, d, a)
    one_axis_decides(c, d, b)
  }
}

proof fn spans_overlap(a: Int, b: Int, c: Int, d: Int, s: Int, t: Int, n: Int) {
  require 0 < s < n and 0 < t < n and (n - s) * a + s * b == (n - t) * c + t * d
  claim if a == b and c == d { a == c } else { min(a, b) < max(c, d) and min(c, d) < max(a, b) }
}

proof fn ends_straddle(a: Point, b: Point, c: Point, d: Point, s: Int, t: Int, n: Int) {
  require 0 < t < n
  require (n - s) * a.x + s * b.x == (n - t) * c.x + t * d.x
  require (n - s) * a.y + s * b.y == (n - t) * c.y + t * d.y
  claim are_opposite(turn(a, b, c), turn(a, b, d)) or turn(a, b, c) == turn(a, b, d) == 0

  prove (n - t) * turn(a, b, c) + t * turn(a, b, d) == 0
}

// For a point on the line through `a` and `b`, one coordinate says where along it the point is.
proof fn one_axis_decides(a: Point, b: Point, p: Point) {
  require turn(a, b, p) == 0
  claim if a.x != b.x and min(a.x, b.x) <= p.x <= max(a.x, b.x) { p.is_on(a, b) }
  claim if a.y != b.y and min(a.y, b.y) <= p.y <= max(a.y, b.y) { p.is_on(a, b) }
}
