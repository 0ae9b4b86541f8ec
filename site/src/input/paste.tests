const collection = `{"type": "FeatureCollection", "features": [`
  + `{"properties": {"STATE_NAME": "Ohio", "GEOID": 3901, "NAME": "First"}, "geometry":`
  + `  {"type": "Polygon", "coordinates": [[[0,0],[9,0],[0,9.5],[0,0]], [[1,1],[2,1],[1,2]]]}},`
  + `{"properties": {"NAME": "A town"}, "geometry": {"type": "Point", "coordinates": [1,1]}},`
  + `{"properties": {"STATE_NAME": "Ohio", "GEOID": 3902, "NAME": "Second"}, "geometry":`
  + `  {"type": "MultiPolygon", "coordinates": [[[[0,0,7],[-1,0,7],[-1,-1,7],[0,-1,7]]]]}}]}`

fn summary(paste: Paste) -> List<Text> {
  paste.shapes.map(shape => "{shape.name} {shape.rings.size}/{shape.point_count()}")
}

test "GeoJSON's polygons are named by a property that tells them apart" {
  expect summary(read(collection)) == ["First 2/6", "Second 1/4"]
  expect read(collection).shapes[0].rings[0][2].y == 9.5
  expect read(collection).fields == ["NAME", "GEOID", "STATE_NAME"]
  expect summary(read(collection, name_field: "GEOID")) == ["3901 2/6", "3902 1/4"]
}

test "a bare geometry is one district" {
  polygon = `{"type": "Polygon", "coordinates": [[[0,0],[9,0],[0,9]]]}`
  text = each(polygon, `{"type": "GeometryCollection", "geometries": [` + polygon + "]}")
  expect summary(read(text)) == ["District 1 1/3"]
}

test "districts with one name are kept apart" {
  expect summary(read(collection, name_field: "STATE_NAME")) == ["Ohio 2/6", "Ohio (2) 1/4"]
}

fn complaint(text: Str) -> Text {
  _ = read(text) catch problem { return problem.message }
  "none"
}

test "what can't be a district is refused, and not skipped" {
  expect complaint(" \n") == "There are no district outlines in that."
  expect complaint("A\nB: 0,0 1,0 0,1") == "“A” reads as a district's name, but has no points."
  expect complaint("A: 0,0 1,0") == "A has an outline with fewer than three points."
  expect complaint(`{"type": "Topology"}`).starts_with("That's TopoJSON")
  expect complaint(collection.first_bytes(90)).starts_with("That GeoJSON can't be read")
  expect complaint(collection.replace("9.5", "null")).contains("isn't a coordinate")
  expect complaint(`{"type": "Feature", "properties": {"name": "B"}, "geometry": null}`)
    == "“B” reads as a district's name, but has no points."
}
