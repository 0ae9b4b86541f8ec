// The districts that have been read so far from plain lists and WKT, and which one a ring goes to.
import ./shape { Position, Shape }

pub data LineRange { first: Size = 0, last: Size = 0 }

// A ring's points, and the lines that they're on.
pub data PastedRing { points: List<Position> = [], lines: LineRange = LineRange {} }

pub fn PastedRing.add(edit self, point: Position, line_number: Size) {
  if @points.is_empty() { @lines.first = line_number }
  @lines.last = line_number
  @points.push(point)
}

pub type ShapeList {
  pub readonly shapes: List<Shape> = [],
  // Each shape that has points has a range here, from its first point to its last.
  ranges: List<LineRange> = [],
}

pub fn ShapeList.new() -> ShapeList { ShapeList {} }

pub fn ShapeList.start_shape(edit self, name: Str) { @shapes.push(Shape { name }) }

// A WKT shape with no name takes the one above it, if that has no points yet.
pub fn ShapeList.start_wkt_shape(edit self, name: Str) {
  is_named_above = @shapes.last() is some(above) and above.rings.is_empty()
  if not (name.is_empty() and is_named_above) { @start_shape(name) }
}

// Only a name can make several plain outlines one district.
pub fn ShapeList.add_plain_ring(edit self, take ring: PastedRing) {
  is_under_a_name =
    @shapes.last() is some(above) and (above.rings.is_empty() or not above.name.is_empty())
  if not is_under_a_name { @start_shape("") }
  @add_to_last(ring)
}

pub fn ShapeList.start_polygon(edit self) { @shapes[@shapes.size - 1].start_polygon() }

pub fn ShapeList.add_to_last(edit self, take ring: PastedRing) {
  edit rings = @shapes[@shapes.size - 1].rings
  if rings.is_empty() { @ranges.push(ring.lines) }
  @ranges[@ranges.size - 1].last = ring.lines.last
  rings.push(take ring.points)
}

// Whether one district has points both above and below the line.
pub fn ShapeList.surrounds(self, line_number: Size) -> Bool {
  next = @ranges.partition_point(range => range.last < line_number)
  @ranges.get(next) is some(range) and range.first < line_number
}
