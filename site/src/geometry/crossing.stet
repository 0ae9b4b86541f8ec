// What it means for borders to cross, and a search that's proved to miss no crossing.
import ./meaning { Shares, meet, meet_at }
import ./point { Point, turn }

part crossing_proofs

// Whether the segments from `a` to `b` and from `c` to `d` have anything in common but an end. So
// one that touches the other's middle, or runs along it, counts as crossing it.
pub fn cross(a: Point, b: Point, c: Point, d: Point) -> Bool {
  if max(a.y, b.y) < min(c.y, d.y) or max(c.y, d.y) < min(a.y, b.y) { return false }
  if max(a.x, b.x) < min(c.x, d.x) or max(c.x, d.x) < min(a.x, b.x) { return false }
  if (a == c and b == d) or (a == d and b == c) { return true }
  if a.is_between(c, d) or b.is_between(c, d) { return true }
  if c.is_between(a, b) or d.is_between(a, b) { return true }
  are_opposite(turn(a, b, c), turn(a, b, d)) and are_opposite(turn(c, d, a), turn(c, d, b))
}

fn are_opposite(one: Int, other: Int) -> Bool { one < 0 < other or other < 0 < one }

// The segment that ends at point number `step` of line number `line`.
pub data Segment { from: Point, to: Point, line: Size, step: Size }

fn Segment.west(self) -> Int { min(@from.x, @to.x) }
fn Segment.east(self) -> Int { max(@from.x, @to.x) }

pub fn Segment.crosses(self, other: Segment) -> Bool {
  cross(@from, @to, other.from, other.to) and self != other
}

// Returns the pairs that cross. It stops early once it has found more than `limit`.
pub fn crossings(segments: [Segment], limit: Size) -> List<(Segment, Segment)> {
  claim every pair in result { pair.0.crosses(pair.1) }
  claim if result.is_empty() {
    every one in segments {
      every other in segments { not one.crosses(other) }
    }
  }

  sorted = segments.sorted_by(segment => segment.west())

  // Crossing is mutual, so each pair only needs trying one way round.
  prove every one in sorted {
    every other in sorted { one.crosses(other) == other.crosses(one) }
  }

  var found = List<(Segment, Segment)>()
  for at, one in sorted {
    invariant if found.is_empty() {
      every i in 0..at {
        every j in i + 1..sorted.size { not sorted[i].crosses(sorted[j]) }
      }
    }

    east = one.east()
    for later in at + 1..sorted.size {
      invariant if found.is_empty() {
        every j in at + 1..later { not one.crosses(sorted[j]) }
      }

      other = sorted[later]
      if other.west() > east { break }
      if one.crosses(other) { found.push((one, other)) }
    }

    if found.size > limit { return found }
  }

  found
}
