// Points have whole coordinates, so that "left of", "on" and "crosses" have exact answers.

// At this size, every product below is a whole number that a browser holds exactly.
pub const max_coordinate = 30_000_000

pub type Coordinate = Int where 0 <= it <= max_coordinate

pub data Point { x: Coordinate, y: Coordinate }

// A number for each point, which orders points from left to right and then upward.
pub fn Point.id(self) -> Int { @x * (max_coordinate + 1) + @y }

// Twice the area of the triangle. It's positive if `c` is to the left of the line from `a` to `b`,
// and zero if it's on that line.
pub fn turn(a: Point, b: Point, c: Point) -> Int {
  (b.x - a.x) * (c.y - a.y) - (b.y - a.y) * (c.x - a.x)
}

// Whether this point is on the segment from `a` to `b`, counting its ends.
pub fn Point.is_on(self, a: Point, b: Point) -> Bool {
  min(a.x, b.x) <= @x <= max(a.x, b.x)
    and min(a.y, b.y) <= @y <= max(a.y, b.y)
    and turn(a, b, self) == 0
}

// The same, without the ends.
pub fn Point.is_between(self, a: Point, b: Point) -> Bool {
  @is_on(a, b) and self != a and self != b
}

// The grid point that's closest to the spot `share` of the way from this one to `other`.
pub fn Point.toward(self, other: Point, share: F64) -> Point {
  Point { x: blend(@x, other.x, share), y: blend(@y, other.y, share) }
}

fn blend(from: Coordinate, to: Coordinate, share: F64) -> Coordinate {
  Coordinate(
    from + ((F64(to - from) * share).round().to_int() else panic("a share is from 0 to 1"))
  )
}
