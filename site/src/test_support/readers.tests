// Reads each export as another program would, with none of the page's own code.
import json

pub type Spot = (F64, F64)

// A ring doesn't repeat its first spot. A format that has no pieces gives all its rings as one.
pub data Drawn { name: Text, label: Spot, is_tiny: Bool, pieces: List<List<List<Spot>>> }

fn opened(ring: [Spot]) -> List<Spot> {
  if ring.first() != ring.last() { panic("a ring isn't closed") }
  ring[..ring.size - 1]
}

fn spot_in(pair: json.Node) -> Spot { (pair.item(0).float(), pair.item(1).float()) }

fn polygons_in(geometry: json.Node, member: Str) -> List<json.Node> {
  match geometry.at("type").text() {
    "Polygon" => [geometry.at(member)]
    "MultiPolygon" => geometry.at(member).items().list()
    else => panic("it isn't a polygon")
  }
}

fn drawn_with(properties: json.Node, take pieces: List<List<List<Spot>>>) -> Drawn {
  Drawn {
    name: properties.at("name").text(),
    label: spot_in(properties.at("label")),
    is_tiny: properties.at("tiny").as_bool() else false,
    pieces,
  }
}

pub fn read_geojson(text: Str) -> List<Drawn> {
  document = json.parse(text)
  document.at("features").items().map(feature => {
    pieces = polygons_in(feature.at("geometry"), "coordinates").map(polygon => {
      polygon.items().map(ring => opened(ring.items().map(pair => spot_in(pair))))
    })

    drawn_with(feature.at("properties"), pieces)
  })
}

fn added_up(steps: [Spot]) -> List<Spot> {
  List.filled_by(steps.size, at => {
    (steps[..at + 1].sum(step => step.0), steps[..at + 1].sum(step => step.1))
  })
}

// Its rings are turned round, so that they run as GeoJSON's do.
pub fn read_topojson(text: Str) -> List<Drawn> {
  document = json.parse(text)
  scale = spot_in(document.at("transform").at("scale"))
  origin = spot_in(document.at("transform").at("translate"))
  arcs = document.at("arcs").items().map(arc => {
    added_up(arc.items().map(pair => spot_in(pair)))
      .map(((x, y)) => (x * scale.0 + origin.0, y * scale.1 + origin.1))
  })

  document.at("objects").at("districts").at("geometries").items().map(geometry => {
    pieces = polygons_in(geometry, "arcs").map(polygon => {
      polygon.items().map(ring => stitched(ring.items().map(number => number.int()), arcs))
    })

    drawn_with(geometry.at("properties"), pieces)
  })
}

fn stitched(numbers: [Int], arcs: [List<Spot>]) -> List<Spot> {
  var ring = List<Spot>()
  for number in numbers {
    arc: List<Spot> = if number < 0 { arcs[~number].reversed() } else { arcs[number] }
    if ring.pop() is some(end) and end != arc[0] { panic("two arcs don't join") }
    ring.extend(arc)
  }

  opened(ring.reversed())
}

fn number(word: Str) -> F64 { word.to_float() else panic("that isn't a number") }

fn spots_in(line: Str) -> List<Spot> {
  line.words().map(word => (number(word.cut(',').0), number(word.cut(',').1 else "")))
}

// Lists don't say what's tiny.
pub fn read_lists(text: Str) -> List<Drawn> {
  var found = List<Drawn>()
  for line in text.lines() {
    if line.strip_suffix(":") is some(name) {
      found.push(Drawn { name, label: (0.0, 0.0), is_tiny: false, pieces: [[]] })
    } else if line.strip_prefix("# label ") is some(label) {
      found[found.size - 1].label = spots_in(label)[0]
    } else {
      found[found.size - 1].pieces[0].push(opened(spots_in(line)))
    }
  }

  found
}

fn between(text: Str, start: Str, end: Str) -> Text {
  (text.cut_text(start).1 else panic("something is missing")).cut_text(end).0
}

// Its spots are in pixels. A district is tiny if a circle is centered on its label.
pub fn read_svg(text: Str) -> List<Drawn> {
  matrix = between(text, "matrix(", ")").words().map(word => number(word))
  circles = circles_drawn(text)
  text.lines().filter(line => line.starts_with("<path")).map(line => {
    rings = between(line, " d='M", "'").split('M').map(path => {
      numbers = path.replace("l", " ").replace("-", " -").replace("z", "").words().map(number)
      added_up(numbers.chunks(2).map(pair => (pair[0], pair[1])))
        .map(((x, y)) => (x * matrix[0] + matrix[4], y * matrix[3] + matrix[5]))
    })

    (name, label) =
      (between(line, "data-name='", "'"), spots_in(between(line, "data-label='", "'"))[0])
    Drawn { name, label, is_tiny: circles.any(circle => circle.0 == label), pieces: [rings] }
  })
}

// The names that a drawing shows, each with the middle of its baseline.
pub fn names_drawn(text: Str) -> List<(Text, Spot)> {
  text.split_text("<text").list()[1..].map(tag => {
    (
      between(tag, ">", "</text>"),
      (number(between(tag, " x='", "'")), number(between(tag, " y='", "'"))),
    )
  })
}

// Each circle's middle and radius.
pub fn circles_drawn(text: Str) -> List<(Spot, F64)> {
  text.split_text("<circle").list()[1..].map(tag => {
    (
      (number(between(tag, "cx='", "'")), number(between(tag, "cy='", "'"))),
      number(between(tag, " r='", "'")),
    )
  })
}
