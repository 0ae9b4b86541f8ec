// Finds the points in a rectangle without looking at them all. The points are cut into upright
// strips that hold the same number each, so a crowded city gets narrower strips.
import ./point { Point }
import ./ring { Bounds }

type Entry { point: Point, index: Size }

// Its entries run from south to north.
type Strip { west: Int, east: Int, entries: List<Entry> }

pub type PointIndex { strips: List<Strip> }

pub fn PointIndex.new(points: [Point], strip_size: Size = 256) -> PointIndex {
  var entries = List.filled_by(points.size, index => Entry { point: points[index], index })
  entries.sort_by(entry => entry.point.x)
  var strips = List<Strip>()
  for chunk in entries.chunks(strip_size) {
    (west, east) = (chunk[0].point.x, chunk[chunk.size - 1].point.x)
    strips.push(Strip { west, east, entries: chunk.sorted_by(entry => entry.point.y) })
  }

  PointIndex { strips }
}

// Returns positions in the list that the index was made from.
pub fn PointIndex.within(self, bounds: Bounds) -> List<Size> {
  var found = List<Size>()
  for number in @strips.partition_point(strip => strip.east < bounds.west)..@strips.size {
    if @strips[number].west > bounds.east { break }
    entries = @strips[number].entries
    for at in entries.partition_point(entry => entry.point.y < bounds.south)..entries.size {
      point = entries[at].point
      if point.y > bounds.north { break }
      if bounds.west <= point.x <= bounds.east { found.push(entries[at].index) }
    }
  }

  found
}

type Small = Int where 0 <= it <= 6

test "it finds what looking at every point would" (
  places: List<(Small, Small)>,
  west: Small,
  south: Small,
) {
  points = places.map(((x, y)) => Point { x, y })
  found = PointIndex(points, strip_size: 3)
    .within(Bounds { west, south, east: west + 2, north: south + 3 })
  for index, point in points {
    is_within = west <= point.x <= west + 2 and south <= point.y <= south + 3
    expect found.count(other => other == index) == if is_within { 1 } else { 0 }
  }
}
