// Turns outlines into one set of edges in which none is repeated and none crosses another.
import ../geometry/crossing { Segment, crossings }
import ../geometry/point { Point, turn }
import ../geometry/ring { Bounds }
import ../problem { Problem }
import ./outline { Outline }

// A cut is rounded to the grid, which can cause a new crossing, so cutting takes a few rounds.
const max_rounds = 30
const max_crossings = 300_000

pub data Polygon { district: Size, number: Size }

// `from` comes before `to`, from left to right. Stepping over the edge enters or leaves each of its
// polygons.
pub data Edge { from: Point, to: Point, polygons: List<Polygon> }

type EdgeSet { by_ends: Map<(Int, Int), Edge> = Map() }

fn EdgeSet.add(edit self, a: Point, b: Point, polygons: [Polygon]) {
  if a == b { return }
  (from, to) = if a.id() < b.id() { (a, b) } else { (b, a) }
  edit edge = @by_ends.get_or_insert((from.id(), to.id()), Edge { from, to, polygons: [] })
  toggle(edit edge.polygons, polygons)
}

// An outline that runs along an edge twice, as a spike does, has canceled itself out.
fn EdgeSet.edges(self) -> List<Edge> {
  @by_ends.values().filter(edge => not edge.polygons.is_empty())
}

// Adds each polygon that isn't there, and removes each one that is.
pub fn toggle(edit present: List<Polygon>, polygons: [Polygon]) {
  for polygon in polygons {
    if present.find(polygon) is some(at) {
      _ = present.swap_remove(at)
    } else {
      present.push(polygon)
    }
  }
}

pub fn untangle(outlines: [Outline]) -> List<Edge> {
  var set = EdgeSet {}
  for outline in outlines {
    polygon = Polygon { district: outline.district, number: outline.polygon }
    for at, point in outline.points { set.add(point, outline.after(at), [polygon]) }
  }

  for _ in 0..max_rounds {
    edges = set.edges()
    segments = List.filled_by(edges.size, line => Segment {
      from: edges[line].from,
      to: edges[line].to,
      line,
      step: 1,
    })

    found = crossings(segments, max_crossings)
    if found.is_empty() { return edges }
    if found.size > max_crossings { break }
    set = cut(edges, found)
  }

  fail Problem { message: "These outlines cross too often to untangle. Are their points in order?" }
}

fn cut(edges: [Edge], pairs: [(Segment, Segment)]) -> EdgeSet {
  var stops: List<List<Point>> = edges.map(edge => [edge.from, edge.to])
  for (one, other) in pairs {
    for point in meeting_points(one, other) {
      stops[one.line].push(point)
      stops[other.line].push(point)
    }
  }

  var set = EdgeSet {}
  for line, edge in edges {
    path = stops[line].sorted_by(stop => edge.progress(stop))
    for at in 1..path.size { set.add(path[at - 1], path[at], edge.polygons) }
  }

  set
}

fn Edge.progress(self, point: Point) -> Int {
  (point.x - @from.x) * (@to.x - @from.x) + (point.y - @from.y) * (@to.y - @from.y)
}

// An end that's all but on the other segment is cut at in place of the crossing. Rounding that to
// the grid would only move it a little way along two edges that run side by side.
fn meeting_points(one: Segment, other: Segment) -> List<Point> {
  ends = [one.from, one.to, other.from, other.to]
  touching = ends.filter(end => passes_cell(one, end) and passes_cell(other, end))
  if not touching.is_empty() { return touching }

  before = turn(other.from, other.to, one.from)
  share = F64(before) / F64(before - turn(other.from, other.to, one.to))
  [one.from.toward(one.to, share)]
}

// Whether some spot on the segment would be rounded to this point.
fn passes_cell(segment: Segment, point: Point) -> Bool {
  (a, b) = (segment.from, segment.to)
  Bounds.between(a, b).overlaps(Bounds.of([point]))
    and 2 * turn(a, b, point).abs() < (b.x - a.x).abs() + (b.y - a.y).abs()
}
