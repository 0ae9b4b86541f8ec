import ../input/grid { Axes }
import ../pipeline { Options, Traced }

fn slimmed(text: Str, axes: Axes = :y_up) -> Slim {
  traced = Traced.of(text, Options { axes })
  Slim.at(traced.plan(), traced.grid, 0)
}

const halves = "West: -1,1 1,1 1,3 -1,3\nEast: 1,1 3,1 3,3 1,3"

test "GeoJSON has closed, counterclockwise rings" {
  east = json.parse(Format.geojson.write(slimmed(halves))).at("features").item(1).json()
  expect east
    == `{"type":"Feature","properties":{"name":"East","label":[2,2]},"geometry":`
      + `{"type":"Polygon","coordinates":[[[1,3],[1,1],[3,1],[3,3],[1,3]]]}}`
}

test "TopoJSON has the shared border once, and clockwise rings" {
  expect Format.topojson.write(slimmed(halves))
    == `{"type":"Topology","transform":{"scale":[0.00001,0.00001],"translate":[-1,1]},`
      + `"objects":{"districts":{"type":"GeometryCollection","geometries":[`
      + `{"type":"Polygon","arcs":[[-2,0]],"properties":{"name":"West","label":[0,2]}},`
      + `{"type":"Polygon","arcs":[[-3,1]],"properties":{"name":"East","label":[2,2]}}]}},`
      + `"arcs":[[[200000,0],[-200000,0],[0,200000],[200000,0]],[[200000,0],[0,200000]],`
      + `[[200000,0],[200000,0],[0,200000],[-200000,0]]]}`
  expect Format.topojson.write(slimmed(halves, axes: :y_down))
    .contains(`[0.00001,-0.00001],"translate":[-1,3]`)
}

const islands =
  "#1 \"Isle\" <& Co's>: 0,0 90,0 90,90 0,90 0,0 100,0 120,0 120,20\nDot: 5,5 6,5 6,6 5,6"

test "holes stay with their piece, and a tiny district is marked" {
  document = json.parse(Format.geojson.write(slimmed(islands)))
  features = document.at("features").items().list()
  expect features[0].at("geometry").at("coordinates").items().map(it => it.items().count())
    == [2, 1]
  expect features.map(it => it.at("properties").at("tiny").as_bool()) == [none, true]
}

test "GeoJSON and lists can be pasted back" {
  (format, axes) = each(
    (Format.geojson, Axes.y_up),
    (Format.lists, Axes.y_down),
    (Format.lists, Axes.latitude_first),
  )
  first = slimmed(islands, axes: axes)
  second = slimmed(format.write(first), axes: axes)
  expect second.grid == first.grid
  expect second.figures.map(it => (it.name, it.area(), it.label.point))
    == first.figures.map(it => (it.name, it.area(), it.label.point))
}

test "the drawing is phone-sized, escapes names and circles what's tiny" {
  drawing = Format.svg.write(slimmed(islands))
  expect drawing.contains("viewBox='-8 -20 376 310'")
  expect drawing.contains("matrix(0.0030000000 0 0 -0.0030000000 0 270.00)")
  expect drawing.contains("d='M5000 5000l1000 0 0 1000-1000 0z'")
  expect drawing.contains("<circle cx='16.5' cy='253.5'")
  expect drawing.contains("<text x='16.5' y='269.5'>Dot</text>")
  expect drawing.contains("&lt;&amp; Co&apos;s&gt;</text>")
}
