// A district as it was pasted, in whatever units it came in.

pub data Position { x: F64, y: F64 }

// A ring doesn't repeat its first position at its end. Rings may run either way round, and one
// that's inside another of the same polygon is a hole in it. The polygons themselves may overlap.
pub data Shape {
  name: Text,
  rings: List<List<Position>> = [],
  // The rings at which each polygon after the first begins. A plain list is all one polygon.
  polygon_starts: List<Size> = [],
}

pub fn Shape.polygon_of(self, ring: Size) -> Size {
  @polygon_starts.partition_point(start => start <= ring)
}

// The rings that are added from now on are a polygon of their own.
pub fn Shape.start_polygon(edit self) {
  if @rings.size > (@polygon_starts.last() else 0) { @polygon_starts.push(@rings.size) }
}

pub fn Shape.point_count(self) -> Int { @rings.sum(ring => ring.size) }

// Reads a number that could be a coordinate, which rules out "NaN" and "1e999".
pub fn read_coordinate(word: Str) -> F64? {
  number = try word.to_float()
  if number.abs() < 1e12 { number } else { none }
}
