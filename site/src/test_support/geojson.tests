// Writes GeoJSON for a test to paste.

pub fn feature_collection(features: [Text]) -> Text {
  `{"type":"FeatureCollection","features":[` + features.join(",") + "]}"
}

pub fn geometry_collection(members: [Text]) -> Text {
  `{"type":"GeometryCollection","geometries":[` + members.join(",\n") + "]}"
}

pub fn feature_of(geometry: Str) -> Text { `{"type":"Feature","geometry":` + geometry + "}" }

// A feature that's one ring, such as "[0,0],[9,0],[0,9]".
pub fn feature(properties: Str, ring: Str) -> Text {
  `{"properties":` + properties + `,"geometry":{"type":"Polygon","coordinates":[[` + ring + "]]}}"
}

// Squares that are 10 on a side, in rows from the least corner, with these properties.
pub fn squares(properties: [Text], across: Int = 3) -> Text {
  features = List.filled_by(properties.size, at => {
    (x, y) = (at % across * 10, at / across * 10)
    feature(properties[at], "[{x},{y}],[{x + 10},{y}],[{x + 10},{y + 10}],[{x},{y + 10}]")
  })

  feature_collection(features)
}
