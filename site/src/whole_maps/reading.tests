// These paste WKT, lists and GeoJSON, and judge the districts that are found in them.
import ../geometry/ring { area }
import ../pipeline { Options, Traced }
import ../test_support/geojson { feature_of, geometry_collection }
import ../test_support/pastes { complaint, slim_of }
import ../test_support/summaries { pieces, shared_borders }

const west = "POLYGON((0 0,10 0,10 10,0 10,0 0))"
const east = "POLYGON((10 0,20 0,20 10,10 10,10 0))"

test "each row of a name and a WKT shape is a district" {
  between = each("\t", " ", ",", " | ", ": ")
  traced = Traced.of("West{between}{west}\nEast{between}{east}", Options {})
  expect pieces(traced) == ["West: 1", "East: 1"]
  expect shared_borders(traced) == ["East|West 10,0 10,10"]
}

test "a WKT shape keeps its parts and holes, and its name may have brackets or be a number" {
  text = "Ward 1 (old)\tMULTIPOLYGON(((0 0,10 0,10 10,0 10,0 0),(2 2,4 2,4 4,2 4,2 2)),"
    + "((30 0,40 0,40 10,30 10,30 0)))\n2\tSRID=4326;{east}"
  traced = Traced.of(text, Options {})
  expect pieces(traced) == ["Ward 1 (old): 2+1", "2: 1"]
  expect shared_borders(traced) == ["2|Ward 1 (old) 10,0 10,10"]
}

test "a WKT shape takes the name above it only if that has no points yet" {
  text = "West\n{west}\n{east}\nEast POLYGON((20 0,30 0,30 10,20 10,20 0))"
  traced = Traced.of(text, Options {})
  expect pieces(traced) == ["West: 1", "District 2: 1", "East: 1"]
  expect shared_borders(traced) == ["District 2|East 20,0 20,10", "District 2|West 10,0 10,10"]
}

test "each outline before the first name is a district" {
  traced = Traced.of("0,0 10,0 10,10 0,10\n\n10,0 20,0 20,10 10,10", Options {})
  expect pieces(traced) == ["District 1: 1", "District 2: 1"]
  expect shared_borders(traced) == ["District 1|District 2 10,0 10,10"]
}

test "further outlines under a name are that district's" {
  traced = Traced.of("West\n0,0 10,0 10,10 0,10\n\n30,0 40,0 40,10 30,10", Options {})
  expect pieces(traced) == ["West: 1+1"]
}

test "parts of one shape that overlap or repeat are still its ground" {
  isle = "((30 0,40 0,40 10,30 10,30 0))"
  text = "A: MULTIPOLYGON(((0 0,10 0,10 10,0 10,0 0)),((2 2,4 2,4 4,2 4,2 2)),{isle},{isle})"
  expect pieces(Traced.of(text, Options {})) == ["A: 1+1"]
}

test "a GeoJSON collection inside another keeps its polygons" {
  near = `{"type":"Polygon","coordinates":[[[0,0],[9,0],[0,9]]]}`
  far = `{"type":"Polygon","coordinates":[[[20,0],[29,0],[20,9]]]}`
  nested = geometry_collection([near, geometry_collection([far])])
  expect pieces(Traced.of(feature_of(nested), Options {})) == ["District 1: 1+1"]
  expect pieces(Traced.of(nested, Options {})) == ["District 1: 1", "District 2: 1"]
}

type Offset = Int where 0 <= it <= 3

// A square that's three units wide, which may have a hole in its middle unit.
type Tile { x: Offset, y: Offset, has_hole: Bool, is_nested: Bool }
type Tiles = List<Tile> where 1 <= it.size <= 5

fn Tile.rings(self) -> List<List<(Int, Int)>> {
  insets: List<Int> = if @has_hole { [0, 1] } else { [0] }
  insets.map(inset => {
    (left, right, bottom, top) = (@x + inset, @x + 3 - inset, @y + inset, @y + 3 - inset)
    [(left, bottom), (right, bottom), (right, top), (left, top), (left, bottom)]
  })
}

fn Tile.as_wkt(self) -> Text {
  "({@rings().map(ring => "({ring.map(((x, y)) => "{x} {y}").join(",")})").join(",")})"
}

fn Tile.as_geojson(self) -> Text {
  rings = @rings().map(ring => "[{ring.map(((x, y)) => "[{x},{y}]").join(",")}]").join(",")
  polygon: Text = `{"type":"Polygon","coordinates":[` + rings + "]}"
  if @is_nested { geometry_collection([polygon]) } else { polygon }
}

test "a district has just the ground that any of its polygons has" (tiles: Tiles) {
  units = List.filled_by(36, at => (at % 6, at / 6)).count(((x, y)) => tiles.any(it => {
    0 <= x - it.x < 3 and 0 <= y - it.y < 3 and not (it.has_hole and (x, y) == (it.x + 1, it.y + 1))
  }))

  texts: List<Text> = [
    "MULTIPOLYGON({tiles.map(it => it.as_wkt()).join(",")})",
    "GEOMETRYCOLLECTION({tiles.map(it => "POLYGON{it.as_wkt()}").join(",")})",
    feature_of(geometry_collection(tiles.map(it => it.as_geojson()))),
  ]

  for text in texts {
    traced = Traced.of(text, Options {})
    ground = traced.atlas.outline(0).sum(points => area(points))
    expect (ground * traced.grid.real_length(1.0).powi(2)).is_near(F64(units), 1e-6)
    expect traced.upsets.is_empty() and not traced.has_overlaps
  }
}

// The area of each ring of each district, in the units that were pasted.
fn areas_of(text: Str) -> List<List<F64>> {
  slim = slim_of(text)
  cell_area = slim.grid.real_length(1.0).powi(2)
  slim.figures.map(it => it.rings.map(points => (area(points) * cell_area).round_to(6)))
}

test "two points after a closed outline are more of it, but three are another outline" {
  closed = "0,0 10,0 10,10 0,0\n"
  expect areas_of("{closed}-10,0 0,-10") == [[50.0, 50.0]]
  expect complaint("{closed}\n-10,0 0,-10")
    == "District 2 has an outline with fewer than three points."
  expect areas_of("{closed}-10,0 -10,-10 0,-10") == [[50.0], [50.0]]
}
