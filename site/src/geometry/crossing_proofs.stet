part of crossing

// `cross` notices any shared spot, whether the segments pass through each other or only touch.
pub proof fn no_meeting_is_missed(a: Point, b: Point, c: Point, d: Point) {
  claim if meet(a, b, c, d) { cross(a, b, c, d) }

  prove every at: Shares {
    if meet_at(a, b, c, d, at) { cross(a, b, c, d) }
  } by {
    (s, t, n) = (at.s, at.t, at.n)
    if a == b or s == 0 {
      an_inner_spot_is_between(a, c, d, t, n)
    } else if s == n {
      an_inner_spot_is_between(b, c, d, t, n)
    } else if c == d or t == 0 {
      an_inner_spot_is_between(c, a, b, s, n)
    } else if t == n {
      an_inner_spot_is_between(d, a, b, s, n)
    } else {
      a_shared_spot_is_a_crossing(a, b, c, d, s, t, n)
    }
  }
}

// It raises no false alarm.
pub proof fn a_crossing_is_a_meeting(a: Point, b: Point, c: Point, d: Point) {
  require a != b and cross(a, b, c, d)
  claim meet(a, b, c, d)

  // Each case names a spot that the two share.
  if (a == c and b == d) or (a == d and b == c) {
    prove meet_at(a, b, c, d, Shares { s: 1, t: 1, n: 2 })
  } else if a.is_between(c, d) {
    is_a_share_along(a, c, d)
    prove meet_at(a, b, c, d, Shares { s: 0, t: stride(c, a), n: stride(c, d) })
  } else if b.is_between(c, d) {
    is_a_share_along(b, c, d)
    prove meet_at(a, b, c, d, Shares { s: stride(c, d), t: stride(c, b), n: stride(c, d) })
  } else if c.is_between(a, b) {
    is_a_share_along(c, a, b)
    prove meet_at(a, b, c, d, Shares { s: stride(a, c), t: 0, n: stride(a, b) })
  } else if d.is_between(a, b) {
    prove meet_at(a, b, c, d, Shares { s: stride(a, d), t: stride(a, b), n: stride(a, b) })
  } else {
    (s, t, n) = (turn(c, d, a), -turn(a, b, c), turn(c, d, a) - turn(c, d, b))
    if n > 0 {
      prove meet_at(a, b, c, d, Shares { s, t, n })
    } else {
      prove meet_at(a, b, c, d, Shares { s: -s, t: -t, n: -n })
    }
  }
}

// A distance that needs no square root, and that's in proportion to the true one along a line.
spec fn stride(from: Point, to: Point) -> Int { (to.x - from.x).abs() + (to.y - from.y).abs() }

proof fn is_a_share_along(p: Point, a: Point, b: Point) {
  require p.is_between(a, b)

  spec (t, n) = (stride(a, p), stride(a, b))
  claim 0 < t < n and n * p.x == (n - t) * a.x + t * b.x and n * p.y == (n - t) * a.y + t * b.y
}

proof fn an_inner_spot_is_between(p: Point, a: Point, b: Point, t: Int, n: Int) {
  require a != b and 0 < t < n
  require n * p.x == (n - t) * a.x + t * b.x and n * p.y == (n - t) * a.y + t * b.y
  claim p.is_between(a, b)
}

proof fn a_shared_spot_is_a_crossing(
  a: Point,
  b: Point,
  c: Point,
  d: Point,
  s: Int,
  t: Int,
  n: Int,
) {
  require a != b and c != d and 0 < s < n and 0 < t < n
  require (n - s) * a.x + s * b.x == (n - t) * c.x + t * d.x
  require (n - s) * a.y + s * b.y == (n - t) * c.y + t * d.y
  claim cross(a, b, c, d)

  spans_overlap(a.x, b.x, c.x, d.x, s, t, n)
  spans_overlap(a.y, b.y, c.y, d.y, s, t, n)
  ends_straddle(a, b, c, d, s, t, n)
  ends_straddle(c, d, a, b, t, s, n)

  // If the segments are on one line, an end of one of them is on the other.
  if turn(a, b, c) == 0 or turn(c, d, a) == 0 {
    one_axis_decides(a, b, c)
    one_axis_decides(a, b, d)
    one_axis_decides(c, d, a)
    one_axis_decides(c, d, b)
  }
}

proof fn spans_overlap(a: Int, b: Int, c: Int, d: Int, s: Int, t: Int, n: Int) {
  require 0 < s < n and 0 < t < n and (n - s) * a + s * b == (n - t) * c + t * d
  claim if a == b and c == d { a == c } else { min(a, b) < max(c, d) and min(c, d) < max(a, b) }
}

proof fn ends_straddle(a: Point, b: Point, c: Point, d: Point, s: Int, t: Int, n: Int) {
  require 0 < t < n
  require (n - s) * a.x + s * b.x == (n - t) * c.x + t * d.x
  require (n - s) * a.y + s * b.y == (n - t) * c.y + t * d.y
  claim are_opposite(turn(a, b, c), turn(a, b, d)) or turn(a, b, c) == turn(a, b, d) == 0

  prove (n - t) * turn(a, b, c) + t * turn(a, b, d) == 0
}

// For a point on the line through `a` and `b`, one coordinate says where along it the point is.
proof fn one_axis_decides(a: Point, b: Point, p: Point) {
  require turn(a, b, p) == 0
  claim if a.x != b.x and min(a.x, b.x) <= p.x <= max(a.x, b.x) { p.is_on(a, b) }
  claim if a.y != b.y and min(a.y, b.y) <= p.y <= max(a.y, b.y) { p.is_on(a, b) }
}
