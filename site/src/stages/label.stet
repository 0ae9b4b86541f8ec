// Finds the roomiest spot in a district. Its center of mass won't do, since that can be outside a
// crescent, or in a hole.
import ../geometry/meaning { lies_inside }
import ../geometry/point { Coordinate, Point }
import ../geometry/ring { Bounds, is_inside }
import ../geometry/ruler { Ruler }

// The search ends when no spot could have this much more room than the best so far.
const worthwhile_gain = 1.05
const probes_once_inside = 600
const max_probes = 20_000
const edges_tried = 100

// `room` is the distance to the nearest border.
pub data Label { point: Point, room: F64 }

// A rectangle that's still to be searched, and the most room that a spot in it could have.
type Prospect { bounds: Bounds, promise: F64 }

fn is_better(one: Prospect, other: Prospect) -> Bool { one.promise > other.promise }

// Returns none if the shape is so thin that no grid point is found in it.
pub fn place_label(rings: [List<Point>], ruler: Ruler) -> Label? {
  claim if result is some(label) { lies_inside(label.point, rings) }

  roomiest_spot(rings, ruler, 0.0) else try spot_beside_an_edge(rings, ruler)
}

// The search can miss a hairline, but any spot in one is as good as another.
fn spot_beside_an_edge(rings: [List<Point>], ruler: Ruler) -> Label? {
  claim if result is some(label) { lies_inside(label.point, rings) }

  for points in rings {
    for at in 1..min(points.size, edges_tried) {
      middle_of_edge = points[at - 1].toward(points[at], 0.5)
      for (across, up) in [(1, 0), (0, 1), (-1, 0), (0, -1)] {
        x = Coordinate.of(middle_of_edge.x + across) else continue
        point = Point { x, y: Coordinate.of(middle_of_edge.y + up) else continue }
        if is_inside(point, rings) {
          return Label { point, room: distance_to_edge(point, rings, ruler) }
        }
      }
    }
  }

  none
}

// Returns none if no grid point is found that has more than `least_room`.
pub fn roomiest_spot(rings: [List<Point>], ruler: Ruler, least_room: F64) -> Label? {
  claim if result is some(label) { lies_inside(label.point, rings) }

  var best: Label? = none
  var prospects = Heap<Prospect>()
  prospects.push(
    Prospect { bounds: Bounds.of(rings.flat_map(points => points)), promise: 0.0 },
    is_better,
  )
  for probes in 0..max_probes {
    prospect = prospects.pop(is_better) else break
    if best is some(label)
        and (probes > probes_once_inside or prospect.promise <= label.room * worthwhile_gain) {
      break
    }

    point = middle(prospect.bounds)
    room = distance_to_edge(point, rings, ruler)
    is_within = is_inside(point, rings)
    if is_within and room > (best?.room else least_room) { best = Label { point, room } }

    corner = Point { x: Coordinate(prospect.bounds.east), y: Coordinate(prospect.bounds.north) }
    promise = ruler.distance(point, corner) + if is_within { room } else { -room }
    if promise <= least_room { continue }
    for bounds in halves(prospect.bounds) {
      prospects.push(Prospect { bounds, promise }, is_better)
    }
  }

  best
}

fn middle(bounds: Bounds) -> Point {
  Point {
    x: Coordinate((bounds.west + bounds.east) / 2),
    y: Coordinate((bounds.south + bounds.north) / 2),
  }
}

fn halves(bounds: Bounds) -> List<Bounds> {
  (width, height, cut) = (bounds.east - bounds.west, bounds.north - bounds.south, middle(bounds))
  if width > height {
    return [Bounds { ..bounds, east: cut.x }, Bounds { ..bounds, west: cut.x + 1 }]
  }

  if height == 0 { return [] }
  [Bounds { ..bounds, north: cut.y }, Bounds { ..bounds, south: cut.y + 1 }]
}

fn distance_to_edge(point: Point, rings: [List<Point>], ruler: Ruler) -> F64 {
  var nearest = F64.infinity()
  for points in rings {
    for at, corner in points {
      next = points[if at + 1 == points.size { 0 } else { at + 1 }]

      // Most edges are too far off, one way or the other, to be worth measuring.
      up = max(min(corner.y, next.y) - point.y, point.y - max(corner.y, next.y))
      across = max(min(corner.x, next.x) - point.x, point.x - max(corner.x, next.x))
      if F64(up) > nearest or F64(across) * ruler.cell_width > nearest { continue }
      nearest = min(nearest, ruler.distance_to_segment(point, corner, next))
    }
  }

  nearest
}
