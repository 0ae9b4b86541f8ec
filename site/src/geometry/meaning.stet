// What the claims mean by crossing, area and being inside. These are the textbook definitions, and
// they call none of the code that's proved against them. Keep it so, or one slip could change both.
import ./point { Point }

// The spot `s / n` of the way along one segment, and the spot `t / n` of the way along another.
// They needn't be grid points.
pub spec data Shares { s: Int, t: Int, n: Int }

// Whether the segments from `a` to `b` and from `c` to `d` share a spot that isn't an end of both.
pub spec fn meet(a: Point, b: Point, c: Point, d: Point) -> Bool {
  any at: Shares { meet_at(a, b, c, d, at) }
}

pub spec fn meet_at(a: Point, b: Point, c: Point, d: Point, at: Shares) -> Bool {
  (s, t, n) = (at.s, at.t, at.n)
  (0 < n and 0 <= s <= n and 0 <= t <= n)
    and (n - s) * a.x + s * b.x == (n - t) * c.x + t * d.x
    and (n - s) * a.y + s * b.y == (n - t) * c.y + t * d.y
    and ((a != b and 0 < s < n) or (c != d and 0 < t < n))
}
