// A border is stored once, and the districts on both sides of it refer to it.
import ../geometry/point { Point }

// A line from one junction to the next, or a loop. It has a district, or none, on each side.
pub data Border { points: List<Point>, left: Size?, right: Size? } where points.size >= 2

pub fn Border.start(self) -> Point { @points[0] }
pub fn Border.end(self) -> Point { @points[@points.size - 1] }
pub fn Border.is_shared(self) -> Bool { @left is not none and @right is not none }
pub fn Border.bounds(self, district: Size) -> Bool { @left == district or @right == district }

// A border as one district walks it, keeping itself on the left.
pub data Side { border: Size, is_reversed: Bool }

pub fn Side.opposite(self) -> Side { Side { border: @border, is_reversed: not @is_reversed } }

pub fn Side.owner(self, borders: [Border]) -> Size? {
  if @is_reversed { borders[@border].right } else { borders[@border].left }
}

pub fn Side.give_to(self, owner: Size?, edit borders: List<Border>) {
  if @is_reversed { borders[@border].right = owner } else { borders[@border].left = owner }
}

pub fn Side.point(self, borders: [Border], at: Size) -> Point {
  points = borders[@border].points
  points[if @is_reversed { points.size - 1 - at } else { at }]
}

pub fn Side.start(self, borders: [Border]) -> Point { @point(borders, 0) }
pub fn Side.end(self, borders: [Border]) -> Point { @opposite().start(borders) }

pub fn all_sides(borders: [Border]) -> List<Side> {
  List.filled_by(borders.size * 2, at => Side { border: at / 2, is_reversed: at % 2 == 1 })
}

// The points along sides that follow on from each other. The very last is left out, since in a
// ring it's also the first.
pub fn walk(borders: [Border], sides: [Side]) -> List<Point> {
  claim result == path_along(borders, sides)
  claim every side in sides {
    every at in 0..borders[side.border].points.size - 1 { result.has(side.point(borders, at)) }
  }

  claim every point in result {
    any side in sides { borders[side.border].points.has(point) }
  }

  sides.flat_map(side => side.all_but_end(borders))
}

pub spec fn path_along(borders: [Border], sides: [Side]) -> [Point] {
  sides.flat_map(side => leg(borders, side))
}

pub spec fn leg(borders: [Border], side: Side) -> [Point] {
  line = borders.get(side.border) else return []
  if side.is_reversed { line.points[1..].reversed() } else { line.points[..line.points.size - 1] }
}

fn Side.all_but_end(self, borders: [Border]) -> List<Point> {
  claim result == leg(borders, self)
  claim result.size == borders[@border].points.size - 1
  claim every at in 0..result.size { result[at] == @point(borders, at) }

  List.filled_by(borders[@border].points.size - 1, at => @point(borders, at))
}

// Groups sides by the id of the point that they start from.
pub fn by_start(borders: [Border], sides: [Side]) -> Map<Int, List<Side>> {
  var leaving = Map<Int, List<Side>>()
  for side in sides {
    leaving.get_or_insert(side.start(borders).id(), []).push(side)
  }

  leaving
}

// The points where three or more borders meet.
pub fn junctions(borders: [Border]) -> List<Point> {
  meetings = by_start(borders, all_sides(borders)).values()
  meetings.filter(sides => sides.size >= 3).map(sides => sides[0].start(borders))
}

// A point in the middle of a border is nowhere else. So borders end wherever they meet.
pub spec fn meet_only_at_ends(borders: [Border]) -> Bool {
  every m, one in borders {
    every i in 1..one.points.size - 1 {
      every n, other in borders {
        every j, point in other.points {
          if point == one.points[i] { m == n and i == j }
        }
      }
    }
  }
}

pub fn has_unmarked_junction(borders: [Border]) -> Bool {
  claim result or meet_only_at_ends(borders)

  var seen = Set<Int>()
  for line in borders {
    seen.add(line.start().id())
    seen.add(line.end().id())
  }

  for number, line in borders {
    invariant every other in borders { seen.has(other.start().id()) and seen.has(other.end().id()) }
    invariant every m in 0..number {
      every i in 1..borders[m].points.size - 1 { is_settled(borders, seen, m, i) }
    }

    for at in 1..line.points.size - 1 {
      invariant every other in borders {
        seen.has(other.start().id()) and seen.has(other.end().id())
      }

      invariant every m in 0..number {
        every i in 1..borders[m].points.size - 1 { is_settled(borders, seen, m, i) }
      }

      invariant every i in 1..at { is_settled(borders, seen, number, i) }

      if seen.has(line.points[at].id()) { return true }
      seen.add(line.points[at].id())
    }
  }

  false
}

// Point `i` of border `m` has been seen, and it's no border's end and no earlier point.
spec fn is_settled(borders: [Border], seen: Set<Int>, m: Int, i: Int) -> Bool {
  require 0 <= m < borders.size and 0 <= i < borders[m].points.size

  point = borders[m].points[i]
  seen.has(point.id()) and every n, other in borders {
    every j, it in other.points {
      if j == 0 or j == other.points.size - 1 or n < m or (n == m and j < i) { it != point }
    }
  }
}

// Joins pieces end to end wherever just two meet, so that borders only stop at junctions.
pub fn join(pieces: [Border]) -> List<Border> {
  sides = all_sides(pieces)
  leaving = by_start(pieces, sides)
  from_junctions = sides.filter(side => leaving[side.start(pieces).id()].size != 2)
  var is_used = List.filled(pieces.size, false), joined = List<Border>()

  // What the junctions don't lead to is a loop, which can start anywhere.
  for first in from_junctions + sides {
    if is_used[first.border] { continue }
    var run = List<Side>(), side = first
    while not is_used[side.border] {
      is_used[side.border] = true
      run.push(side)
      [one, other] = leaving[side.end(pieces).id()] else break
      side = if one == side.opposite() { other } else { one }
    }

    points = walk(pieces, run) + [run[run.size - 1].end(pieces)]
    joined.push(Border { points, left: first.owner(pieces), right: first.opposite().owner(pieces) })
  }

  joined
}

// Keeps the two ends, and the points between them whose weight is over the tolerance.
pub fn Border.thinned(self, weights: [F64], tolerance: F64) -> Border {
  claim result.is_thinned_from(self)

  var points = List<Point>()
  points.push(@start())
  for at in 1..@points.size - 1 {
    invariant points.size > 0 and points[0] == @start() and is_picked_from(points, @points[..at])

    if weights[at] > tolerance { points.push(@points[at]) }
  }

  points.push(@end())
  Border { points, left: @left, right: @right }
}

// It has the same ends and the same districts beside it, and has only left points out.
pub spec fn Border.is_thinned_from(self, original: Border) -> Bool {
  @start() == original.start()
    and @end() == original.end()
    and @left == original.left
    and @right == original.right
    and is_picked_from(@points, original.points)
}

// `kept` is `all` with some points left out, and the rest in the same order.
spec fn is_picked_from(kept: [Point], all: [Point]) -> Bool {
  claim if result {
    every point in kept { all.has(point) }
  }

  if kept.is_empty() { return true }
  last = all.last() else return false
  rest = all[..all.size - 1]
  is_picked_from(kept, rest)
    or (kept[kept.size - 1] == last and is_picked_from(kept[..kept.size - 1], rest))
}
