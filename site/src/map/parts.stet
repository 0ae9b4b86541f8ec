// Works out how a district's borders link up into rings.
import ../geometry/point { Point, turn }
import ../geometry/ring { area, surrounds_midpoint }
import ./border { Border, Side, by_start, walk }

pub type Ring = List<Side>

// One piece of a district. Its first ring is its outside, and runs counterclockwise. Any others
// are holes, and run clockwise.
pub type Part = List<Ring>

type Loop { ring: Ring, points: List<Point>, area: F64 }

// `sides` has to be all those that one owner has.
pub fn assemble(borders: [Border], sides: [Side]) -> List<Part> {
  loops = trace_rings(borders, sides).map(ring => {
    points = walk(borders, ring)
    Loop { ring, area: area(points), points }
  })

  outsides = loops.filter(it => it.area > 0.0).sorted_by(it => -it.area)
  var parts: List<Part> = outsides.map(outside => [outside.ring])
  for hole in loops.filter(it => it.area < 0.0) {
    innermost =
      outsides.find_last_where(it => surrounds_midpoint(it.points, hole.points[0], hole.points[1]))
    if innermost is some(at) { parts[at].push(hole.ring) }
  }

  parts
}

fn trace_rings(borders: [Border], sides: [Side]) -> List<Ring> {
  leaving = by_start(borders, sides)
  var walked = Set<Size>(), rings = List<Ring>()
  for first in sides {
    var trail = List<Side>(), side = first
    while not walked.has(side.border) {
      walked.add(side.border)
      trail.push(side)
      corner = side.end(borders)

      // A trail may come back to any of its junctions, as where a hole touches the outside.
      if trail.find_where(earlier => earlier.start(borders) == corner) is some(at) {
        rings.push(trail[at..])
        trail.truncate(at)
      }

      side = sharpest_left(borders, side, leaving[corner.id()])
    }
  }

  rings
}

// Turning as far left as possible keeps to one piece, where two pieces touch at a corner.
fn sharpest_left(borders: [Border], arriving: Side, choices: [Side]) -> Side {
  (corner, behind) = (arriving.end(borders), arriving.opposite().point(borders, 1))
  var best = choices[0]
  for choice in choices[1..] {
    if is_in_wedge(choice.point(borders, 1), corner, best.point(borders, 1), behind) {
      best = choice
    }
  }

  best
}

// Whether a line from `corner` passes the point as it swings counterclockwise from `from` to `to`.
fn is_in_wedge(point: Point, corner: Point, from: Point, to: Point) -> Bool {
  (is_after, is_before) = (turn(corner, from, point) > 0, turn(corner, point, to) > 0)
  if turn(corner, from, to) > 0 { is_after and is_before } else { is_after or is_before }
}
