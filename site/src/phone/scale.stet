// Turns the grid into pixels on a phone, which are counted from the map's top left corner. The
// phone's outlines, the SVG's, and the names and circles of both all take their scale from here.
import ../geometry/point { Point }
import ../input/grid { Grid }

pub data Spot { x: F64, y: F64 }

pub fn Spot.rounded(self) -> Spot { Spot { x: @x.round_to(1), y: @y.round_to(1) } }
pub fn Spot.moved(self, across: F64, down: F64) -> Spot { Spot { x: @x + across, y: @y + down } }
pub fn Spot.distance(self, other: Spot) -> F64 { (@x - other.x).hypot(@y - other.y) }

// `pixel` is the length of one on the grid, and the map is `columns` by `rows` cells.
pub type Scale { pixel: F64, cell_width: F64, columns: Int, rows: Int }

pub fn Scale.of(grid: Grid) -> Scale {
  Scale {
    pixel: grid.phone_pixel(),
    cell_width: grid.ruler().cell_width,
    columns: grid.width,
    rows: grid.height,
  }
}

// A length on the grid, in pixels.
pub fn Scale.pixels_in(self, length: F64) -> F64 { length / @pixel }

pub fn Scale.map_width(self) -> F64 { @pixels_in(F64(@columns) * @cell_width) }
pub fn Scale.map_height(self) -> F64 { @pixels_in(F64(@rows)) }

// Outlines are drawn by a transform, in which a cell is `across` by `up` pixels, and the grid's
// lowest row is at `bottom`.
pub fn Scale.across(self) -> F64 { @up() * @cell_width }
pub fn Scale.up(self) -> F64 { @pixels_in(1.0) }
pub fn Scale.bottom(self) -> F64 { F64(@rows) * @up() }

// Where that transform puts the point. Spots are rounded for the SVG, so working this out in
// another order would change the last digit of some.
pub fn Scale.spot_of(self, point: Point) -> Spot {
  Spot { x: F64(point.x) * @up() * @cell_width, y: F64(@rows - point.y) * @up() }
}
