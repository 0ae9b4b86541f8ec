import random
import ../geometry/ring { area, surrounds_midpoint }
import ../input/grid { Axes }
import ../pipeline { Options, Traced }
import ../slim { Step }
import ../test_support/pastes { slim_of }
import ../test_support/readers {
  Drawn, Spot, names_drawn, read_geojson, read_lists, read_svg, read_topojson,
}

const halves = "West: -1,1 1,1 1,3 -1,3\nEast: 1,1 3,1 3,3 1,3"

test "GeoJSON has closed, counterclockwise rings" {
  east = json.parse(Format.geojson.write(slim_of(halves, step: 0))).at("features").item(1).json()
  expect east
    == `{"type":"Feature","properties":{"name":"East","label":[2,2]},"geometry":`
      + `{"type":"Polygon","coordinates":[[[1,3],[1,1],[3,1],[3,3],[1,3]]]}}`
}

test "TopoJSON has the shared border once, and clockwise rings" {
  expect Format.topojson.write(slim_of(halves, step: 0))
    == `{"type":"Topology","transform":{"scale":[0.00001,0.00001],"translate":[-1,1]},`
      + `"objects":{"districts":{"type":"GeometryCollection","geometries":[`
      + `{"type":"Polygon","arcs":[[-2,0]],"properties":{"name":"West","label":[0,2]}},`
      + `{"type":"Polygon","arcs":[[-3,1]],"properties":{"name":"East","label":[2,2]}}]}},`
      + `"arcs":[[[200000,0],[-200000,0],[0,200000],[200000,0]],[[200000,0],[0,200000]],`
      + `[[200000,0],[200000,0],[0,200000],[-200000,0]]]}`
  expect Format.topojson.write(slim_of(halves, axes: :y_down, step: 0))
    .contains(`[0.00001,-0.00001],"translate":[-1,3]`)
}

const islands =
  "#1 \"Isle\" <& Co's>: 0,0 90,0 90,90 0,90 0,0 100,0 120,0 120,20\nDot: 5,5 6,5 6,6 5,6"

test "holes stay with their piece, and a tiny district is marked" {
  document = json.parse(Format.geojson.write(slim_of(islands, step: 0)))
  features = document.at("features").items().list()
  expect features[0].at("geometry").at("coordinates").items().map(it => it.items().count())
    == [2, 1]
  expect features.map(it => it.at("properties").at("tiny").as_bool()) == [none, true]
}

test "GeoJSON and lists can be pasted back" {
  (format, axes) = each(
    (Format.geojson, Axes.y_up),
    (Format.lists, Axes.y_down),
    (Format.lists, Axes.latitude_first),
  )
  first = slim_of(islands, axes: axes, step: 0)
  second = slim_of(format.write(first), axes: axes, step: 0)
  expect second.grid == first.grid
  expect second.figures.map(it => (it.name, it.area(), it.label.point))
    == first.figures.map(it => (it.name, it.area(), it.label.point))
}

test "the drawing is phone-sized, escapes names and circles what's tiny" {
  drawing = Format.svg.write(slim_of(islands, step: 0))
  expect drawing.contains("viewBox='-8 -20 376 310'")
  expect drawing.contains("matrix(0.0030000000 0 0 -0.0030000000 0 270.00)")
  expect drawing.contains("d='M5000 5000l1000 0 0 1000-1000 0z'")
  expect drawing.contains("<circle cx='16.5' cy='253.5'")
  expect drawing.contains("<text x='16.5' y='270.5'>Dot</text>")
  expect drawing.contains("&lt;&amp; Co&apos;s&gt;</text>")
}

// Two scribbles, which have many pieces, and a lake with an island that has a town on it. The map
// is any size from a millionth to a million, and may be far from the origin.
fn tangle(seed: u64) -> Text {
  var dice = random.new(seed)
  (shift, power) = (dice.below(3) * 7000 - 7000, dice.below(10) - 8)
  var text = ""
  for name in ["A", "B"] {
    corners = List.filled_by(7, _ => (dice.below(600), dice.below(600)))
    text.add("{name}: {written(corners, shift, power)}\n")
  }

  text.add("C:\n")
  for inset in [0, 50, 100, 200] {
    (low, high) = (700 + inset, 1300 - inset)
    text.add("{written([(low, low), (high, low), (high, high), (low, high)], shift, power)}\n\n")
  }

  text + "Town: {written([(850, 850), (853, 850), (850, 853)], shift, power)}"
}

fn written(corners: [(Int, Int)], shift: Int, power: Int) -> Text {
  corners.map(((x, y)) => "{x + shift}e{power},{y - shift}e{power}").join(" ")
}

// Where the point belongs in this format, and how far off it may be.
fn place(point: Point, grid: Grid, format: Format) -> (Spot, F64) {
  if format is :svg {
    (across, down) = (F64(point.x) * grid.ruler().cell_width, F64(grid.height - point.y))
    return ((across / grid.phone_pixel(), down / grid.phone_pixel()), 0.01)
  }

  cell = 10.0.powi(-grid.decimals)
  (x, y) = (F64(point.x + grid.west) * cell, F64(point.y + grid.south) * cell)
  spot = match (grid.axes, format) {
    (:y_down, _) => (x, -y)
    (:latitude_first, :lists) => (y, x)
    else => (x, y)
  }

  (spot, cell / 1000.0)
}

fn is_at(spot: Spot, wanted: (Spot, F64), slack: F64 = 0.0) -> Bool {
  ((x, y), error) = wanted
  max((spot.0 - x).abs(), (spot.1 - y).abs()) <= error + slack
}

test "every export says just what's drawn" (seed: u64, axes: Axes, step: Step) {
  set_time_limit(120s)
  slim = slim_of(tangle(seed), axes: axes, step: step)
  for format in Format.all {
    text = format.write(slim)
    found = match format {
      :topojson => read_topojson(text)
      :geojson => read_geojson(text)
      :svg => read_svg(text)
      :lists => read_lists(text)
    }

    expect found.map(it => it.name) == ["A", "B", "C", "Town"]
    for at, figure in slim.figures {
      // The drawing's labels are rounded to a tenth of a pixel.
      slack = if format is :svg { 0.05 } else { 0.0 }
      expect is_at(found[at].label, place(figure.label.point, slim.grid, format), slack)
      expect found[at].is_tiny == (figure.is_tiny and format is not :lists)

      rings = found[at].pieces.flatten()
      expect rings.map(it => it.size) == figure.rings.map(it => it.size)
      for number, points in figure.rings {
        for corner, point in points {
          expect is_at(rings[number][corner], place(point, slim.grid, format))
        }
      }

      if format is :topojson | :geojson { check_pieces(found[at], figure.rings) }
    }
  }
}

// Each piece has its outside first, and then just the holes that are in it and in no smaller piece.
fn check_pieces(drawn: Drawn, rings: [List<Point>]) {
  var start = 0
  for piece in drawn.pieces {
    outside = rings[start]
    expect area(outside) > 0.0
    for hole in rings[start + 1..start + piece.size] {
      around = rings.filter(it => area(it) > 0.0 and surrounds_midpoint(it, hole[0], hole[1]))
      expect area(hole) < 0.0 and around.min_by(it => area(it)) == outside
    }

    start += piece.size
  }
}

fn named(name: Str) -> Slim {
  traced = Traced.of("A: 0,0 9,0 0,9\nB: 20,0 29,0 20,9", Options {})
  Slim.at(traced.plan(traced.plan().roster.merged(["B"], name)), traced.grid, 0)
}

const name_parts = [
  "# ",
  "#",
  "1",
  " ",
  ":",
  "\n",
  "\r",
  "\t",
  "\u{b}",
  "\"",
  "\\",
  "<",
  "]]>",
  "É",
  "\u{a0}",
]

test "no name can break an export" (picks: List<u8>) {
  name = picks.map(pick => name_parts[pick % name_parts.size]).join("") + "x"
  slim = named(name)
  expect read_geojson(Format.geojson.write(slim)).map(it => it.name) == ["A", name]
  expect read_topojson(Format.topojson.write(slim)).map(it => it.name) == ["A", name]
  expect slim_of(Format.lists.write(slim), step: 0).figures.map(it => it.rings.size) == [1, 1]

  // XML has no way to write most control characters.
  drawing = Format.svg.write(slim)
  expect drawing.bytes.all(byte => byte >= ' ' or byte == '\n')
  expect read_svg(drawing).size == 2 and not read_svg(drawing)[1].name.contains("<")
}

test "a name that looks like a note is still a name, and the drawing has no control character" {
  expect slim_of(Format.lists.write(named("# 2")), step: 0).atlas.names() == ["A", "#\u{a0}2"]
  expect Format.svg.write(named("Old\u{b}Town")).contains(">Old Town</text>")
}

// GeoJSON for one district in two pieces.
fn islands_named(name: Str) -> Text {
  `{"type":"Feature","properties":{"name":`
    + json.encode(name)
    + `},"geometry":`
    + `{"type":"MultiPolygon","coordinates":[[[[0,0],[9,0],[0,9]]],[[[20,0],[29,0],[20,9]]]]}}`
}

fn outlines_in(slim: Slim) -> List<(Text, F64, Size)> {
  slim.figures.map(it => (it.name, it.area(), it.rings.size))
}

test "a name that looks like points, WKT, GeoJSON or nothing comes back from the lists" {
  name = each("1, 2, 3, 4", "Ward: 1,2,3,4", "Polygon (north, old)", "\{none}", "\u{a0}")
  first = slim_of(islands_named(name), step: 0)
  expect first.atlas.names() == [name]
  expect outlines_in(slim_of(Format.lists.write(first), step: 0)) == outlines_in(first)
}

// Anything that means something in a paste, or that can't be seen.
const list_parts: List<Text> = [
  "x",
  "1",
  "0,0 9,0 ",
  "[[0,0],[9,0]]",
  ",",
  ";",
  ":",
  "#",
  "# ",
  "\{",
  "(",
  ")",
]
  + ["POLYGON", " EMPTY", "POLYGON((0 0,9 0,0 9))"]
  + [" ", "\t", "\n", "\r", "\u{a0}", "\u{feff}", "\u{2060}"]

fn as_it_reads(name: Str) -> Text { unicode.words(name.replace("\u{feff}", "")).join(" ") }

test "the lists paste back as the same district, whatever its name" (picks: List<u8>) {
  parts = picks.map(pick => list_parts[pick % list_parts.size])

  // A short name is the likeliest to be taken for something else.
  for size in [1, 2, 3, parts.size] {
    first = slim_of(islands_named(parts[..min(size, parts.size)].join("")), step: 0)
    second = slim_of(Format.lists.write(first), step: 0)
    expect second.figures.map(it => (as_it_reads(it.name), it.area(), it.rings.size))
      == [(as_it_reads(first.figures[0].name), first.figures[0].area(), 2)]
  }
}

test "the name of a town on the map's edge isn't cut off" {
  text = "Big: 0,0 360,0 360,200 0,200\nSaint Augustine Beach: 1,100 3,100 3,102 1,102"
  drawing = Format.svg.write(slim_of(text, step: 0))

  // In Chromium, this name is just over 91 pixels wide, and it's centered 2 from the edge.
  left = drawing.cut_text("viewBox='").1?.cut(' ').0.to_int() else panic("there's no viewBox")
  expect left <= -44
}

type Across = Int where 0 <= it <= 340
type Letters = Int where 1 <= it <= 40

test "every name is within the drawing" (x: Across, letters: Letters, is_tiny: Bool) {
  (name, right) = ("N".repeat(letters), x + if is_tiny { 2 } else { 20 })
  town = "{name}: {x},10 {right},10 {right},30 {x},30"  // This is clear of Big's name.
  drawing = Format.svg.write(slim_of("Big: 0,0 360,0 360,200 0,200\n{town}", step: 0))
  box = (drawing.cut_text("viewBox='").1 else "").words().list()
  (left, width) =
    (box[0].to_float() else panic("no left"), box[2].to_float() else panic("no width"))

  // At this size, a capital N is 6.5 pixels wide.
  (_, (middle, _)) =
    names_drawn(drawing).first_where(it => it.0 == name) else panic("it isn't drawn")
  half = 3.25 * F64(letters)
  expect left <= middle - half and middle + half <= left + width
}
