// Maps with properties, for the tests that export them or merge by them.
import json
import ./geojson { squares }

pub fn six_precincts() -> Text {
  squares([
    `{"name":"1","ward":2,"geoid":"007","votes":120,"km2":0.1,"town":"Elm"}`,
    `{"name":"2","ward":1,"geoid":"008","votes":80,"km2":1.50,"town":"Oak"}`,
    `{"name":"3","ward":"1 ","geoid":"009","votes":null,"km2":2,"town":"Elm"}`,
    `{"name":"4","ward":2,"geoid":"010","votes":30,"km2":0.2,"town":"Elm"}`,
    `{"name":"5","ward":3,"geoid":"011","votes":45,"km2":4,"town":"Oak"}`,
    `{"name":"6","geoid":"012","votes":5,"km2":1,"town":""}`,
  ])
}

pub fn four_in_a_row() -> Text {
  properties: List<Text> = [
    `{"name":"1","ward":2}`,
    `{"name":"2","ward":2}`,
    `{"name":"3","ward":1}`,
    `{"name":"4","ward":1}`,
  ]

  squares(properties, across: 4)
}

// A line for each district in GeoJSON or TopoJSON, with its name and then each property that isn't
// the page's own, as it's written. A key that's there twice is an error.
pub fn carried_in(exported: Str) -> List<Text> {
  document = json.parse(exported)
  districts =
    document.root().get("features") else document.at("objects").at("districts").at("geometries")
  districts.items().map(district => {
    var line = district.at("properties").at("name").text() + ":"
    for member in district.at("properties").entries() {
      if member.name is not ("name" | "label" | "tiny") {
        line.add(" {member.name}={member.value.json()}")
      }
    }

    line
  })
}
