// The numbers that go into GeoJSON and TopoJSON, and what a reader makes of them. json_formats.stet
// spells them out. The SVG borrows only `strides_along`, and the lists use none of this.
import ../geometry/point { Point }
import ../map/border { Border, Side, leg, path_along }
import ../slim { Figure, Slim }

// How far across and up a point is from the one before. The first is measured from the origin.
pub type Stride = (Int, Int)

pub spec fn lead_to(strides: [Stride], points: [Point]) -> Bool {
  strides.size == points.size and every at, point in points {
    strides[..at + 1].sum(it => it.0) == point.x and strides[..at + 1].sum(it => it.1) == point.y
  }
}

pub fn strides_along(points: [Point]) -> List<Stride> {
  claim lead_to(result, points)

  var strides = List<Stride>(), previous = Point { x: 0, y: 0 }
  for point in points {
    invariant strides.sum(it => it.0) == previous.x and strides.sum(it => it.1) == previous.y

    strides.push((point.x - previous.x, point.y - previous.y))
    previous = point
  }

  strides
}

// A district's rings, piece by piece.
pub data Feature<Ring> { name: Text, label: Point, is_tiny: Bool, pieces: List<List<Ring>> }

spec fn Feature.rings(self) -> [Ring] { @pieces.flat_map(it => it) }

spec fn Feature.stands_for(self, figure: Figure) -> Bool {
  @name == figure.name and @label == figure.label.point and @is_tiny == figure.is_tiny
}

// For GeoJSON, each ring ends with its first point again.
pub fn features(slim: Slim) -> List<Feature<List<Point>>> {
  claim result.size == slim.figures.size and every at, figure in slim.figures {
    result[at].stands_for(figure)
      and result[at].rings() == figure.rings.map(points => closed(points))
  }

  List.filled_by(slim.figures.size, at => {
    feature_of(
      slim,
      at,
      slim.figures[at].rings.map(points => points + points[..min(points.size, 1)]),
    )
  })
}

spec fn closed(ring: [Point]) -> [Point] {
  if ring.is_empty() { [] } else { ring + [ring[0]] }
}

// For TopoJSON, each border is an arc, and a ring is a list of the arcs' numbers.
pub data Topology { arcs: List<List<Stride>>, features: List<Feature<List<Int>>> }

pub fn Topology.of(slim: Slim) -> Topology {
  claim result.arcs.size == slim.atlas.borders.size
    and every at, line in slim.atlas.borders { lead_to(result.arcs[at], line.points) }

  // D3 wants an outside to run clockwise, which is the opposite of GeoJSON's rule.
  claim result.features.size == slim.figures.size and every at, figure in slim.figures {
    result.features[at].stands_for(figure)
      and run_backward(result.features[at].rings(), figure.rings, slim.atlas.borders)
  }

  Topology {
    arcs: slim.atlas.borders.map(line => strides_along(line.points)),
    features: List.filled_by(slim.figures.size, at => {
      rings = slim.atlas.districts[at].rings.map(sides => arc_numbers(sides, slim.atlas.borders))
      feature_of(slim, at, rings)
    }),
  }
}

spec fn run_backward(numbers: [[Int]], rings: [[Point]], arcs: [Border]) -> Bool {
  numbers.size == rings.size
    and every at, ring in rings { stitched(numbers[at], arcs) == ring.reversed() }
}

// How TopoJSON is read: -1 is arc 0 backward, and an arc's first point is the end of the last one.
spec fn stitched(numbers: [Int], arcs: [Border]) -> [Point] {
  numbers.flat_map(number => arc_points(number, arcs))
}

spec fn arc_points(number: Int, arcs: [Border]) -> [Point] {
  arc = arcs.get(if number < 0 { -1 - number } else { number }) else return []
  (if number < 0 { arc.points.reversed() } else { arc.points })[1..]
}

fn arc_numbers(sides: [Side], borders: [Border]) -> List<Int> {
  claim stitched(result, borders) == path_along(borders, sides).reversed()

  var numbers = List<Int>()
  for at, side in reverse sides {
    invariant stitched(numbers, borders) == path_along(borders, sides[at..]).reversed()

    number = if side.is_reversed { side.border } else { -1 - side.border }
    numbers.push(number)
  }

  numbers
}

fn feature_of<Ring: Copy + Equal>(slim: Slim, district: Size, rings: [Ring]) -> Feature<Ring> {
  proved require district < slim.figures.size and rings.size == slim.figures[district].rings.size
  claim result.stands_for(slim.figures[district]) and result.rings() == rings

  (figure, pieces) = (slim.figures[district], slim.atlas.districts[district].in_pieces(rings))
  Feature { name: figure.name, label: figure.label.point, is_tiny: figure.is_tiny, pieces }
}
