// These are written as text, so that each coordinate is exactly its grid point's decimal.
import json
import ../geometry/point { Point }
import ../input/grid { Grid }
import ../map/border { Side }
import ../slim { Figure, Slim }

pub fn geojson(slim: Slim) -> Text {
  features = List.filled_by(slim.figures.size, at => {
    figure = slim.figures[at]
    rings =
      figure.rings.map(points => array((points + [points[0]]).map(it => position(slim.grid, it))))
    shape = geometry("coordinates", rings, slim.atlas.districts[at].ring_counts)
    `{"type":"Feature",` + properties(slim.grid, figure) + `,"geometry":{` + shape + "}}"
  })

  `{"type":"FeatureCollection","features":` + array(features) + "}"
}

pub fn topojson(slim: Slim) -> Text {
  geometries = List.filled_by(slim.figures.size, at => {
    district = slim.atlas.districts[at]

    // D3 wants an outside to run clockwise, which is the opposite of GeoJSON's rule.
    rings =
      district.rings.map(sides => array(sides.reversed().map(it => arc_number(it.opposite()))))
    "\{{geometry("arcs", rings, district.ring_counts)},{properties(slim.grid, slim.figures[at])}}"
  })

  var text: Text = `{"type":"Topology","transform":` + transform(slim.grid)
  text += `,"objects":{"districts":{"type":"GeometryCollection","geometries":` + array(geometries)
  text + `}},"arcs":` + array(slim.atlas.borders.map(line => arc(line.points))) + "}"
}

fn array(items: [Text]) -> Text { "[{items.join(",")}]" }

fn position(grid: Grid, point: Point) -> Text {
  (x, y) = grid.written(point)
  "[{x},{y}]"
}

fn properties(grid: Grid, figure: Figure) -> Text {
  var text: Text = `"properties":{"name":` + json.quote(figure.name)
  text += `,"label":` + position(grid, figure.label.point)
  text + if figure.is_tiny { `,"tiny":true}` } else { "}" }
}

fn geometry(member: Str, rings: [Text], ring_counts: [Size]) -> Text {
  if ring_counts.size == 1 { return "\"type\":\"Polygon\",\"{member}\":{array(rings)}" }
  var polygons = List<Text>(), start = 0
  for count in ring_counts {
    polygons.push(array(rings[start..start + count]))
    start += count
  }

  "\"type\":\"MultiPolygon\",\"{member}\":{array(polygons)}"
}

fn transform(grid: Grid) -> Text {
  scale = array([grid.decimal(1), grid.decimal(if grid.axes is :y_down { -1 } else { 1 })])
  `{"scale":` + scale + `,"translate":` + position(grid, Point { x: 0, y: 0 }) + "}"
}

fn arc_number(side: Side) -> Text {
  "{if side.is_reversed { -1 - side.border } else { side.border }}"
}

// Each point is written as a step from the one before.
fn arc(points: [Point]) -> Text {
  var steps = List<Text>(), previous = Point { x: 0, y: 0 }
  for point in points {
    steps.push("[{point.x - previous.x},{point.y - previous.y}]")
    previous = point
  }

  array(steps)
}
