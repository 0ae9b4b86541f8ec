// The part of the plane that the phone and the SVG show.
import ./scale { Scale }

pub const margin = 8.0
const headroom = 20.0  // This leaves space for the name of a tiny district at the top or bottom.

pub data ViewBox { left: F64, top: F64, width: F64, height: F64 }

// It's widened for any name that would run off its side. Each is given by its left and right ends.
pub fn ViewBox.holding(scale: Scale, names: [(F64, F64)]) -> ViewBox {
  var west = -margin, east = scale.map_width() + margin
  for (left, right) in names {
    (west, east) = (min(west, left.floor()), max(east, right.ceil()))
  }

  height = scale.map_height() + 2.0 * headroom
  ViewBox { left: west, top: -headroom, width: (east - west).round(), height: height.round() }
}

pub fn ViewBox.as_attribute(self) -> Text { "{@left} {@top} {@width} {@height}" }
