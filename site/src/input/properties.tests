import ../test_support/geojson { feature_collection }
import ./paste

// A triangle for each feature, which has these members beside its geometry.
fn triangles(features: [Str]) -> Text {
  geometry = `"geometry":{"type":"Polygon","coordinates":[[[0,0],[9,0],[0,9]]]}`
  feature_collection(features.map(members => "\{{members},{geometry}}"))
}

fn read(features: [Str]) -> Properties { paste.read(triangles(features)).properties }

fn Properties.written(self, key: Str) -> List<Text> {
  @values_of(key).map(value => value?.json() else "none")
}

test "each property that has any value is listed" {
  found = read([
    `"properties":{"a":null,"tags":[1],"b":1.50,"more":{"c":1}}`,
    `"properties":null`,
    `"properties":{"open":false,"a":"","tags":null}`,
  ])

  expect found.all.map(it => it.key) == ["a", "b", "open"]
  expect found.written("a") == ["none", "none", `""`]
  expect found.written("b") == ["1.50", "none", "none"]
  expect paste.read("A: 0,0 9,0 0,9").properties.all.is_empty()
}

test "a feature's own id is the same property that it is for naming" {
  features = [
    `"id":1`,
    `"id":2,"properties":{"id":"b"}`,
    `"id":"c","properties":{"id":null}`,
    `"id":4,"properties":{"id":true}`,
  ]

  expect read(features).written("id") == ["1", `"b"`, `"c"`, "4"]
  expect paste.read(triangles(features)).shapes.map(it => it.name) == ["1", "b", "c", "4"]
}

test "true and false don't name districts" {
  found =
    paste.read(triangles([`"properties":{"a":null,"open":true,"b":1}`, `"properties":{"a":2}`]))
  expect found.fields == ["b", "a"]
  mixed = triangles([`"properties":{"a":true}`, `"properties":{"a":"x"}`])
  expect paste.read(mixed).shapes.map(it => it.name) == ["District 1", "x"]
}

test "one of the page's own keys is prefixed until it differs from every pasted key" {
  found = read([
    `"properties":{"name":1,"label":2,"tiny":3,"Name":4}`,
    `"properties":{"pasted_label":5,"pasted_pasted_label":null,"pasted_pasted_tiny":6}`,
  ])

  expect found.all.map(it => it.exported_key).join(" ")
    == "pasted_name pasted_pasted_pasted_label pasted_tiny Name pasted_label pasted_pasted_tiny"
}

test "a property can be added up only if all of its values can" {
  found = read([
    `"properties":{"votes":1,"ward":"1","open":true,"late":null,"long":1e30,"code":1}`,
    `"properties":{"votes":[2],"ward":1,"open":1,"late":2.5,"long":1,"code":""}`,
  ])

  expect found.all.filter(it => it.can_add_up).map(it => it.key) == ["votes", "late"]
}
