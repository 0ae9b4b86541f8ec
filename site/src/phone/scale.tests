import ../geometry/point { Coordinate }
import ../input/grid { Axes }
import ../views/frame { Frame }

type Cells = Int where 1 <= it <= 1_000_000

test "a name's spot is where the outlines put the same point" (
  axes: Axes,
  width: Cells,
  height: Cells,
  place: (Cells, Cells),
) {
  // If it's in degrees, the map starts at 60 north.
  scale = Scale.of(Grid { axes, decimals: 5, west: 0, south: 6_000_000, width, height })
  point = Point { x: Coordinate(min(place.0, width)), y: Coordinate(min(place.1, height)) }
  (spot, frame) = (scale.spot_of(point), Frame.on_phone(scale))

  // A frame rounds to a hundredth of a pixel.
  expect (spot.x - frame.x(point)).abs() < 0.00501 and (spot.y - frame.y(point)).abs() < 0.00501
  expect max(scale.map_width() / 360.0, scale.map_height() / 560.0).is_near(1.0, 1e-9)
}
