import random
import ../test_support/geojson { feature_collection, feature_of, geometry_collection }
import ../test_support/pastes { complaint }
import ./shape { Position }

const ohio = `{"type": "FeatureCollection", "features": [`
  + `{"properties": {"STATE_NAME": "Ohio", "GEOID": 3901, "NAME": "First"}, "geometry":`
  + `  {"type": "Polygon", "coordinates": [[[0,0],[9,0],[0,9.5],[0,0]], [[1,1],[2,1],[1,2]]]}},`
  + `{"properties": {"NAME": "A town"}, "geometry": {"type": "Point", "coordinates": [1,1]}},`
  + `{"properties": {"STATE_NAME": "Ohio", "GEOID": 3902, "NAME": "Second"}, "geometry":`
  + `  {"type": "MultiPolygon", "coordinates": [[[[0,0,7],[-1,0,7],[-1,-1,7],[0,-1,7]]]]}}]}`

fn summary(paste: Paste) -> List<Text> {
  paste.shapes.map(shape => "{shape.name} {shape.rings.size}/{shape.point_count()}")
}

test "GeoJSON's polygons are named by a property that tells them apart" {
  expect summary(read(ohio)) == ["First 2/6", "Second 1/4"]
  expect read(ohio).shapes[0].rings[0][2].y == 9.5
  expect read(ohio).fields == ["NAME", "GEOID", "STATE_NAME"]
  expect summary(read(ohio, name_field: "GEOID")) == ["3901 2/6", "3902 1/4"]
}

test "a bare geometry is one district" {
  polygon = `{"type": "Polygon", "coordinates": [[[0,0],[9,0],[0,9]]]}`
  text = each(polygon, geometry_collection([polygon]))
  expect summary(read(text)) == ["District 1 1/3"]
}

test "districts with one name are kept apart" {
  expect summary(read(ohio, name_field: "STATE_NAME")) == ["Ohio 2/6", "Ohio (2) 1/4"]
}

test "what can't be a district is refused, and not skipped" {
  expect complaint(" \n") == "There are no district outlines in that."
  expect complaint("A\nB: 0,0 1,0 0,1") == "“A” reads as a district's name, but has no points."
  expect complaint("A: 0,0 1,0") == "A has an outline with fewer than three points."
  expect complaint(`{"type": "Topology"}`).starts_with("That's TopoJSON")
  expect complaint(ohio.first_bytes(90)).starts_with("That GeoJSON can't be read")
  expect complaint(ohio.replace("9.5", "null")).contains("isn't a coordinate")
  expect complaint(`{"type": "Feature", "properties": {"name": "B"}, "geometry": null}`)
    == "“B” reads as a district's name, but has no points."
}

// The ways to write a district. One that's `plain` or `wkt` has no name.
type Style = plain | plain_beside_name | plain_below_name | wkt | wkt_beside_name | wkt_below_name

const names = ["West", "2", "Ward 1 (old)", "-1.5", "Polygon (2)", "Lee, N: [a|b]", "Étang"]
const dividers = ["\t", " ", ",", " | ", ": ", ":", ",\t", ";", "; "]
const prefixes = ["", "SRID=4326;", "srid=27700; "]
const keywords = ["MULTIPOLYGON", "MultiPolygon ", "GEOMETRYCOLLECTION"]

// Each ring is a triangle that's known by its left edge.
fn triangle_at(x: Int) -> List<Position> {
  [(x, 0), (x + 1, 0), (x, 1)].map(((across, up)) => Position { x: F64(across), y: F64(up) })
}

fn written_plainly(lefts: [Int], is_closed: Bool) -> Text {
  lefts.map(x => "{x},0 {x + 1},0 {x},1" + if is_closed { " {x},0" } else { "\n" }).join("\n")
}

// The first piece has all the rings but the last, which makes the others its holes.
fn written_as_wkt(lefts: [Int], edit dice: random.Rng) -> Text {
  comma = [",", ", ", ",\n  "][dice.below(3)]
  rings = lefts.map(x => "({x} 0{comma}{x + 1} 0,{x} 1,{x} 0)")
  (prefix, keyword) = (prefixes[dice.below(prefixes.size)], keywords[dice.below(keywords.size)])
  if rings.size == 1 or dice.below(3) == 0 { return "{prefix}POLYGON({rings.join(comma)})" }
  tag = if keyword == "GEOMETRYCOLLECTION" { "POLYGON" } else { "" }
  parts = rings.chunks(rings.size - 1).map(part => "{tag}({part.join(comma)})")
  "{prefix}{keyword}({parts.join(comma)})"
}

test "districts come back as they were written, in any mix of styles" (
  styles: List<Style>,
  seed: u64,
) {
  var dice = random.new(seed), text = "", expected = List<Shape>(), is_under_a_name = false
  for place, style in styles {
    // Under a name, a plain outline is no new district, but an island.
    if style is :plain and is_under_a_name {
      text.add("{written_plainly([10 * place], false)}\n")
      expected[expected.size - 1].rings.push(triangle_at(10 * place))
      continue
    }

    // On a line of its own, a name can't be a number or have a colon, unless a colon ends it.
    name = names[dice.below(names.size)]
    heading: Text = if name is "2" | "-1.5" or name.has(':') { "{name}:" } else { name }
    count = if style is :plain { 1 } else { 1 + dice.below(3) }
    lefts = List.filled_by(count, at => 10 * place + 2 * at)
    (plain, wkt) = (written_plainly(lefts, dice.below(2) == 0), written_as_wkt(lefts, edit dice))
    text.add(match style {
      :plain => "{plain}\n"
      :plain_beside_name => "{name}: {plain}\n"
      :plain_below_name => "{heading}\n{plain}\n"
      :wkt => "{wkt}\n"
      :wkt_beside_name => "{name}{dividers[dice.below(dividers.size)]}{wkt}\n"
      :wkt_below_name => "{heading}\n{wkt}\n"
    })

    is_under_a_name = style is not (:plain | :wkt)
    has_two_pieces = style is :wkt | :wkt_beside_name | :wkt_below_name
      and keywords.any(keyword => wkt.contains(keyword))
    repeats = expected.count(it => it.name == name or it.name.starts_with("{name} ("))
    expected.push(Shape {
      name: match (is_under_a_name, repeats) {
        (false, _) => "District {expected.size + 1}"
        (true, 0) => name
        else => "{name} ({repeats + 1})"
      },
      rings: lefts.map(triangle_at),
      polygon_starts: if has_two_pieces { [count - 1] } else { [] },
    })
  }

  if not styles.is_empty() { expect read(text).shapes == expected }
}

test "GeoJSON may start with a byte order mark" {
  expect summary(read("\u{feff}{ohio}")) == ["First 2/6", "Second 1/4"]
}

test "a district keeps its name, even if an earlier one would be given it" {
  shape = "0,0 9,0 0,9"
  expect read("{shape}\n\nDistrict 1: {shape}").shapes[1].name == "District 1"
  expect read("A: {shape}\nA: {shape}\nA (2): {shape}").shapes.map(it => it.name)
    == ["A", "A (3)", "A (2)"]
}

test "a WKT ring that has collapsed to a line doesn't get the paste refused" {
  expect summary(read("A: POLYGON((0 0,9 0,0 9,0 0),(1 1,2 2,1 1))")) == ["A 2/6"]
}

test "each member of a bare collection is a district, but a feature's collection is one" {
  layer = geometry_collection([
    `{"type":"Polygon","coordinates":[[[0,0],[10,0],[10,10],[0,10],[0,0]]]}`,
    `{"type":"MultiPolygon","coordinates":[[[[10,0],[20,0],[20,10],[10,10],[10,0]]],`
      + `[[[30,0],[35,0],[35,5],[30,5],[30,0]]]]}`,
  ])
  expect summary(read(layer)) == ["District 1 1/4", "District 2 2/8"]
  expect summary(read(feature_of(layer))) == ["District 1 3/12"]
}

type Member = polygon | multipolygon | collection | point | line | with_properties

fn Member.at(self, x: Int) -> Text {
  ring = "[[{x},0],[{x + 1},0],[{x},1]]"
  polygon = `{"type":"Polygon","coordinates":[` + ring + "]}"
  match self {
    :polygon => polygon
    :multipolygon => `{"type":"MultiPolygon","coordinates":[[` + "{ring}],[{ring}]]}"
    :collection => geometry_collection([polygon, polygon])
    :point => `{"type":"Point","coordinates":[0,0]}`
    :line => `{"type":"LineString","coordinates":` + ring + "}"
    :with_properties => `{"id":7,"properties":{"name":"A"},` + polygon[1..]
  }
}

test "a layer reads the same as a bare collection as it does as features with no properties" (
  members: List<Member>,
) {
  geometries = [Member.polygon.at(-5)] + List.filled_by(members.size, at => members[at].at(2 * at))
  layer = feature_collection(geometries.map(feature_of))
  expect read(geometry_collection(geometries)) == read(layer)
  expect read(layer).shapes.size == 1 + members.count(member => member is not (:point | :line))
}
