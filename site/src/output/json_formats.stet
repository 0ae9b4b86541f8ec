// These are written as text, so that each coordinate is exactly its grid point's decimal.
import json
import ../geometry/point { Point }
import ../input/grid { Grid }
import ../slim { Slim }
import ./columns { Column }
import ./contents { Feature, Stride, Topology, features }

pub fn geojson(slim: Slim, columns: [Column]) -> Text {
  written = features(slim).map(feature => {
    polygons = feature.pieces.map(rings => array(rings.map(it => positions(slim.grid, it))))
    shape = geometry("coordinates", polygons)
    `{"type":"Feature",` + properties(slim.grid, feature, columns) + `,"geometry":{` + shape + "}}"
  })

  `{"type":"FeatureCollection","features":` + array(written) + "}"
}

pub fn topojson(slim: Slim, columns: [Column]) -> Text {
  topology = Topology.of(slim)
  geometries = topology.features.map(feature => {
    polygons = feature.pieces.map(rings => array(rings.map(it => array(it.map(arc => "{arc}")))))
    "\{{geometry("arcs", polygons)},{properties(slim.grid, feature, columns)}}"
  })

  var text: Text = `{"type":"Topology","transform":` + transform(slim.grid)
  text += `,"objects":{"districts":{"type":"GeometryCollection","geometries":` + array(geometries)
  text + `}},"arcs":` + array(topology.arcs.map(it => strides(it))) + "}"
}

fn array(items: [Text]) -> Text { "[{items.join(",")}]" }

fn position(grid: Grid, point: Point) -> Text {
  (x, y) = grid.written(point)
  "[{x},{y}]"
}

fn positions(grid: Grid, points: [Point]) -> Text { array(points.map(it => position(grid, it))) }

fn strides(arc: [Stride]) -> Text { array(arc.map(((across, up)) => "[{across},{up}]")) }

fn properties<Ring>(grid: Grid, feature: Feature<Ring>, columns: [Column]) -> Text {
  var text: Text = `"properties":{"name":` + json.quote(feature.name)
  text += `,"label":` + position(grid, feature.label)
  if feature.is_tiny { text += `,"tiny":true` }
  for column in columns {
    if column.cells[feature.name] is some(cell) {
      text += ",{json.quote(column.property.exported_key)}:{cell.json()}"
    }
  }

  text + "}"
}

fn geometry(member: Str, polygons: [Text]) -> Text {
  if polygons is [only] { return "\"type\":\"Polygon\",\"{member}\":{only}" }
  "\"type\":\"MultiPolygon\",\"{member}\":{array(polygons)}"
}

fn transform(grid: Grid) -> Text {
  scale = array([grid.decimal(1), grid.decimal(if grid.axes is :y_down { -1 } else { 1 })])
  `{"scale":` + scale + `,"translate":` + position(grid, Point { x: 0, y: 0 }) + "}"
}
