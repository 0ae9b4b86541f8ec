import random
import ../geometry/point { Coordinate }
import ../geometry/ruler { Ruler }
import ../test_support/sketches { outlines, sketch_of }

fn shared_edges(sketches: [Str]) -> List<Text> {
  untangle(outlines(sketches))
    .filter(edge => edge.polygons.size > 1)
    .map(edge => sketch_of([edge.from, edge.to]))
}

test "an edge that runs along part of another is shared for that part" {
  expect shared_edges(["0,0 10,0 10,10 0,10", "10,3 20,3 20,7 10,7"]) == ["10,3 10,7"]
}

test "a bow tie is cut at its knot, and a spike goes" {
  edges = untangle(outlines(["0,0 10,10 10,0 0,10 0,30 0,10"]))
  expect edges.map(edge => sketch_of([edge.from, edge.to])).sorted()
    == ["0,0 0,10", "0,0 5,5", "0,10 5,5", "10,0 10,10", "5,5 10,0", "5,5 10,10"]
}

test "any scribble comes out with no crossing, and still closed" (scribble: List<(u8, u8)>) {
  edges = untangle([Outline { district: 0, points: scribble.map(((x, y)) => Point { x, y }) }])
  for at, edge in edges {
    expect not edges[..at].any(other => crossing.cross(edge.from, edge.to, other.from, other.to))
    expect edges.count(other => other.from == edge.to or other.to == edge.to) % 2 == 0
  }
}

test "a bow tie with a long, thin wing is untangled" {
  edges = untangle(outlines(["115,40 10,68 77,62 6,68"]))
  expect edges.all(one => not edges.any(other => {
    one != other and crossing.cross(one.from, one.to, other.from, other.to)
  }))
}

// Two copies of a ragged border are like this: long edges that are a few cells apart.
test "a scribble along one line is untangled, and stays on that line" (seed: u64) {
  set_time_limit(120s)
  var dice = random.new(seed)
  far = Point { x: Coordinate(dice.below(100_000)), y: Coordinate(dice.below(100_000)) }
  origin = Point { x: 0, y: 0 }
  points = List.filled_by(12, _ => {
    spot = origin.toward(far, dice.float())
    Point { x: spot.x + dice.below(3), y: spot.y + dice.below(3) }
  })

  edges = untangle([Outline { district: 0, points }])
  for at, edge in edges {
    expect not edges[..at].any(other => crossing.cross(edge.from, edge.to, other.from, other.to))
    expect Ruler {}.distance_to_segment(edge.from, origin, far) < 6.0
  }
}
