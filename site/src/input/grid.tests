import ./lists

fn written_back(text: Str, axes: Axes) -> Text {
  shapes = lists.read(text)
  grid = Grid.fitting(shapes, axes)
  grid.rings_of(shapes[0])[0]
    .map(point => "{grid.written(point).0},{grid.written(point).1}")
    .join(" ")
}

test "short coordinates come back exactly" {
  text = each("-0.05,1 2.5,-3 0,0.25", "500000,4100000 90500000,4100000 500000,94100000")
  expect written_back(text, each(Axes.y_up, Axes.y_down)) == text
  expect written_back("40,-75 41,-75 40,-74", :latitude_first) == "-75,40 -75,41 -74,40"
}

test "needless decimals are rounded away, unless a tiny ring needs them" {
  text = "0.123456789,0 2,0 0,2"
  expect written_back(text, :y_up) == "0.12346,0 2,0 0,2"
  expect written_back("{text}\n\n1,1 1.00001,1 1,1.00001", :y_up) == "0.1234568,0 2,0 0,2"
}

test "degrees are guessed from their range" {
  expect Axes.guess(lists.read("-120.5,40 -121,40 -121,41")) == :longitude_first
  expect Axes.guess(lists.read("40,-120.5 40,-121 41,-121")) == :latitude_first
  expect Axes.guess(lists.read("0,0 10,0 0,10")) == :y_up
  expect Axes.guess(lists.read("0.5,0 1000,0 0,1000")) == :y_up
}

test "at 60 degrees north, a degree of longitude is half as long" {
  grid = Grid.fitting(lists.read("0,59.5 7.2,59.5 0,60.5"), :longitude_first)
  expect grid.ruler().cell_width.is_near(0.5, 1e-9)
  expect grid.real_length(grid.phone_pixel()).is_near(1111.95, 0.01)
}

test "any coordinates fit their grid" (corners: [(i32, i32); 3], power: u8, axes: Axes) {
  scale = 10.0.powi(2 - Int(power % 30))
  shape = Shape {
    name: "A",
    rings: [corners.map(((x, y)) => Position { x: F64(x) * scale, y: F64(y) * scale })],
  }

  grid = Grid.fitting([shape], axes)
  expect grid.rings_of(shape)[0].all(point => point.x <= grid.width and point.y <= grid.height)
}
