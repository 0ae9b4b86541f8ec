// Puts pasted positions on a grid of whole numbers, and writes them out again.
//
// A cell's size is a power of ten, so a grid point is exactly a short decimal. Nothing is rounded
// at export, where rounding could make borders cross.
import json { Json }
import ../geometry/point { Coordinate, Point, max_coordinate }
import ../geometry/ring
import ../geometry/ruler { Ruler }
import ./shape { Position, Shape }

pub const phone_width = 360.0
const phone_height = 560.0
const meters_per_degree = 111_195.0

// The grid is the coarsest that has this many cells across the map, and across its thinnest ring.
const cells_across_map = 100_000.0
const cells_across_ring = 20.0

pub table Axes    | label: Str                | is_in_degrees: Bool {
  longitude_first | "Longitude, latitude"     | true
  latitude_first  | "Latitude, longitude"     | true
  y_up            | "x, y, with y going up"   | false
  y_down          | "x, y, with y going down" | false
}

Axes is Json

// Nothing in the numbers says for certain, so the reporter can overrule this.
pub fn Axes.guess(shapes: [Shape]) -> Axes {
  positions = positions_of(shapes)
  if positions.all(it => it.x == it.x.round() and it.y == it.y.round()) { return :y_up }
  if positions.all(it => it.x.abs() <= 180.0 and it.y.abs() <= 90.0) { return :longitude_first }
  if positions.all(it => it.x.abs() <= 90.0 and it.y.abs() <= 180.0) { return :latitude_first }
  :y_up
}

fn positions_of(shapes: [Shape]) -> List<Position> {
  shapes.flat_map(shape => shape.rings.flat_map(positions => positions))
}

// Turns a position so that x goes east and y goes north.
fn Axes.upright(self, position: Position) -> Position {
  match self {
    :longitude_first | :y_up => position
    :latitude_first => Position { x: position.y, y: position.x }
    :y_down => Position { x: position.x, y: -position.y }
  }
}

// A cell is 10 to the power of `-decimals` pasted units. The other numbers count cells.
pub data Grid { axes: Axes, decimals: Int, west: Int, south: Int, width: Int, height: Int }

pub fn Grid.fitting(shapes: [Shape], axes: Axes) -> Grid {
  (low, high) = corners_of(positions_of(shapes).map(position => axes.upright(position)))
  span = max(high.x - low.x, high.y - low.y)
  largest = max(max(low.x.abs(), low.y.abs()), max(high.x.abs(), high.y.abs()))
  var decimals = 12
  while scaled(span, decimals) > F64(max_coordinate - 2) or scaled(largest, decimals) > 1e15 {
    decimals -= 1
  }

  finest = Grid.between(low, high, axes, decimals)
  thinnest = scaled(finest.thinnest_ring(shapes), -decimals)
  while scaled(span, decimals - 1) >= cells_across_map
      and scaled(thinnest, decimals - 1) >= cells_across_ring {
    decimals -= 1
  }

  Grid.between(low, high, axes, decimals)
}

fn corners_of(positions: [Position]) -> (Position, Position) {
  var low = positions[0], high = positions[0]
  for position in positions {
    low = Position { x: min(low.x, position.x), y: min(low.y, position.y) }
    high = Position { x: max(high.x, position.x), y: max(high.y, position.y) }
  }

  (low, high)
}

fn Grid.between(low: Position, high: Position, axes: Axes, decimals: Int) -> Grid {
  (west, south) = (cells(low.x, decimals), cells(low.y, decimals))
  (width, height) = (cells(high.x, decimals) - west, cells(high.y, decimals) - south)
  Grid { axes, decimals, west, south, width, height }
}

fn Grid.thinnest_ring(self, shapes: [Shape]) -> F64 {
  shapes.flat_map(shape => @rings_of(shape).map(points => ring.thickness(points, Ruler {}))).min()
    else 0.0
}

fn scaled(length: F64, decimals: Int) -> F64 { length * 10.0.powi(decimals) }

fn cells(length: F64, decimals: Int) -> Int {
  scaled(length, decimals).round().to_int() else panic("a coordinate is a finite number")
}

// The shape has to be one that the grid was fitted to.
pub fn Grid.rings_of(self, shape: Shape) -> List<List<Point>> {
  shape.rings.map(positions => positions.map(position => @point_at(@axes.upright(position))))
}

fn Grid.point_at(self, upright: Position) -> Point {
  Point {
    x: Coordinate(cells(upright.x, @decimals) - @west),
    y: Coordinate(cells(upright.y, @decimals) - @south),
  }
}

// The point's x or longitude, and its y or latitude, in the units that were pasted.
pub fn Grid.written(self, point: Point) -> (Text, Text) {
  y = point.y + @south
  (@decimal(point.x + @west), @decimal(if @axes is :y_down { -y } else { y }))
}

// The same two numbers, in the order that they were pasted.
pub fn Grid.as_pasted(self, point: Point) -> (Text, Text) {
  (x, y) = @written(point)
  if @axes is :latitude_first { (y, x) } else { (x, y) }
}

// Writes a number of cells in pasted units, exactly, with no needless zeros.
pub fn Grid.decimal(self, count: Int) -> Text {
  claim any numeral: Numeral {
    numeral.is_spelled(result) and numeral.is_worth(count, @decimals)
  }

  var digits = count.abs(), places = @decimals
  while places > 0 and digits % 10 == 0 {
    invariant digits >= 0 and places <= @decimals and (places >= 0 or places == @decimals)
    invariant digits * 10.power(@decimals - places) == count.abs()

    digits /= 10
    places -= 1
  }

  sign = if count < 0 { "-" } else { "" }
  if places <= 0 {
    whole = digits * 10.pow(-places)
    spec numeral = Numeral { is_negative: count < 0, whole, fraction: 0, places: 0 }
    prove numeral.is_spelled("{sign}{whole}") and numeral.is_worth(count, @decimals)
    return "{sign}{whole}"
  }

  unit = 10.pow(places)
  (whole, fraction) = (digits / unit, digits % unit)
  text: Text = "{sign}{whole}.{fraction.zero_pad(places)}"
  spec numeral = Numeral { is_negative: count < 0, whole, fraction, places }
  prove numeral.is_spelled(text) and numeral.is_worth(count, @decimals)
  text
}

// A decimal such as -12.05, whose fraction is 5 and has 2 places.
spec data Numeral { is_negative: Bool, whole: Int, fraction: Int, places: Int }

spec fn Numeral.is_spelled(self, text: [u8]) -> Bool {
  sign = if @is_negative { "-" } else { "" }
  tail: [u8] = if @places > 0 { "." + zero_padded(@fraction, @places) } else { [] }
  text == sign + signed_decimal(@whole) + tail
}

// It's exactly `count` times 10 to the power of `-decimals`.
spec fn Numeral.is_worth(self, count: Int, decimals: Int) -> Bool {
  (@is_negative == (count < 0) and @whole >= 0 and @places >= 0)
    and 0 <= @fraction < 10.power(@places)
    and (@whole * 10.power(@places) + @fraction) * 10.power(max(decimals - @places, 0))
      == count.abs() * 10.power(max(@places - decimals, 0))
}

pub fn Grid.ruler(self) -> Ruler {
  if not @axes.is_in_degrees { return Ruler {} }
  latitude = scaled(F64(@south) + F64(@height) / 2.0, -@decimals)
  Ruler { cell_width: max(latitude.to_radians().cos(), 0.1) }
}

// The length of one pixel when the whole map is on a phone.
pub fn Grid.phone_pixel(self) -> F64 {
  max(F64(@width) * @ruler().cell_width / phone_width, F64(@height) / phone_height)
}

// A length in meters if the map is in degrees, and otherwise in its own units.
pub fn Grid.real_length(self, length: F64) -> F64 {
  scaled(length, -@decimals) * if @axes.is_in_degrees { meters_per_degree } else { 1.0 }
}
