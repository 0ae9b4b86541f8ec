// Reads GeoJSON: a FeatureCollection, one Feature, a bare GeometryCollection or one bare geometry.
import json
import ../problem { Problem }
import ./properties { Values }
import ./shape { Position, Shape, read_coordinate }
import ./value { Value }

// Its shape has no name yet.
pub data Feature { properties: Values, shape: Shape }

// Points and lines, such as towns and roads, are left out.
pub fn read(text: Str) -> List<Feature> {
  all = read_all(text) catch json.Error(error) {
    fail Problem { message: "That GeoJSON can't be read: {error.public_message()}." }
  }

  all.filter_map(feature => feature)
}

fn read_all(text: Str) -> List<Feature?> {
  document = json.parse(text)
  match document.at("type").text() {
    "FeatureCollection" =>
      document.at("features").items().map(node => read_feature(node, node.at("geometry")))
    "Feature" => [read_feature(document.root(), document.at("geometry"))]
    // Some tools write a layer this way when it has no properties.
    "GeometryCollection" => document.at("geometries").items().map(node => read_feature(none, node))
    "Topology" => fail Problem { message: "That's TopoJSON. Paste GeoJSON or coordinate lists." }
    else => [read_feature(document.root(), document.root())]
  }
}

fn read_feature(feature: json.Node?, geometry: json.Node) -> Feature? {
  if (geometry.at("type").as_text() else "") is "Point" | "MultiPoint" | "LineString"
      | "MultiLineString" {
    return none
  }

  var shape = Shape { name: "" }
  for polygon in polygons_in(geometry) {
    shape.start_polygon()
    for ring in polygon.items() { shape.rings.push(read_ring(ring)) }
  }

  Feature { properties: if feature is some(node) { read_properties(node) } else { Map() }, shape }
}

fn polygons_in(geometry: json.Node) -> List<json.Node> {
  match geometry.at("type").as_text() else "" {
    "Polygon" => [geometry.at("coordinates")]
    "MultiPolygon" => geometry.at("coordinates").items().list()
    "GeometryCollection" => geometry.at("geometries").items().list().flat_map(it => polygons_in(it))
    else => []
  }
}

fn read_ring(node: json.Node) -> List<Position> {
  var ring = node.items()
    .map(pair => Position { x: read_number(pair.item(0)), y: read_number(pair.item(1)) })
  if ring.size > 1 and ring.first() == ring.last() { ring.truncate(ring.size - 1) }
  ring
}

fn read_number(node: json.Node) -> F64 {
  if node.value() is :number(written) and read_coordinate(written) is some(number) { return number }
  fail node.error("isn't a coordinate")
}

fn read_properties(feature: json.Node) -> Values {
  var values: Values = Map()
  if Value.read(feature.at("id")) is some(id) { values["id"] = id }
  for member in feature.at("properties").as_object() else json.no_members {
    // The feature's own id gives way only to one that could name it.
    value = Value.read(member.value)
    if name_in(value) is not none or not values.has(member.name) { values[member.name] = value }
  }

  values
}

fn name_in(value: Value?) -> Str? {
  if value is some(:text(name) | :number(name)) { name } else { none }
}

// The properties that could name these features, best first. The best tells the most features
// apart, and among equals it's one with "name" in its key.
pub fn naming_fields(features: [Feature]) -> List<Text> {
  var values = Map<Text, Set<Text>>()
  for feature in features {
    for field, value in feature.properties {
      if name_in(value) is some(name) { values.get_or_insert(field, Set()).add(name) }
    }
  }

  values.keys().sorted_by(field => (-values[field].size, not field.lower_ascii().contains("name")))
}

pub fn Feature.named_by(self, field: Str) -> Shape {
  Shape { ..@shape, name: (name_in(@properties.get(field) else none) else "").trim() }
}
