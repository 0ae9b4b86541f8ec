import ../problem { Problem }
import ../test_support/pastes { complaint }
import ./paste

const triangle: List<Position> = [
  Position { x: 0.0, y: 0.0 },
  Position { x: 4.5, y: 0.0 },
  Position { x: 0.0, y: -3.0 },
]

test "a triangle reads the same however it's punctuated" {
  text = each(
    "Ward 1: 0,0 4.5,0 0,-3",
    "Ward 1\r\n0\t0\r\n4.5\t0\r\n0\t-3\r\n0\t0\r\n",
    "# A note\nWard 1:\n\n[[0, 0], [4.5, 0], [0, -3]]",
    "Ward 1\n(0, 0); (4.5, 0); (0, -3)",
    "Ward 1: 0,0,9 4.5,0,9 0,-3,9 0,0,9",
    "Ward 1: POLYGON ((0 0, 4.5 0, 0 -3, 0 0))",
    "Ward 1\nPOLYGON Z ((0 0 1, 4.5 0 1, 0 -3 1, 0 0 1))",
    "Ward 1\nPOLYGON ZM ((0 0 1 7, 4.5 0 1 8, 0 -3 1 9, 0 0 1 7))",
  )
  expect read(text) == [Shape { name: "Ward 1", rings: [triangle] }]
}

test "a blank line, a return to the start or a WKT bracket ends a ring" {
  text = each(
    "1st Ward\n0,0 4.5,0 0,-3\n\n0,0 4.5,0 0,-3",
    "1st Ward\n0,0 4.5,0 0,-3 0,0 0,0 4.5,0 0,-3",
    "1st Ward: MULTIPOLYGON(((0 0,4.5 0,0 -3)),((0 0,4.5 0,0 -3)))",
  )
  polygon_starts: List<Size> = if text.contains("MULTI") { [1] } else { [] }
  expect read(text) == [Shape { name: "1st Ward", rings: [triangle, triangle], polygon_starts }]
}

test "a ring may pass through its start, or repeat its closing point" {
  expect read("0,0 1,0 1,1 0,0 -1,0 -1,-1")[0].rings.map(ring => ring.size) == [6]
  expect read("0,0 1,0 1,1 0,0 0,0")[0].rings.size == 1
}

test "a name may be a number, if a colon follows it" {
  expect read("12: 0,0 4.5,0 0,-3\nÉtang\n0,0 1,0 0,1").map(shape => shape.name) == ["12", "Étang"]
}

test "a slip is reported with its line, and isn't taken for a name" {
  expect read("A\n0,0\n1O.5, 40.2") fails Problem { message: "Line 3: “1O.5” isn't a coordinate." }
  expect read("A\n0,0 1,NaN") fails Problem { message: "Line 2: “NaN” isn't a coordinate." }
  expect read("A\n0,0 1") fails Problem {
    message: "Line 2: each point needs two numbers, and one is left over.",
  }
}

test "no text makes it panic" (text: Text) {
  _ = read(text) catch _ { return }
}

test "WKT shapes that share a line are still separate" {
  shape = "POLYGON((0 0,4.5 0,0 -3))"
  expect read("A {shape}, {shape}\tC|{shape};")
    == ["A", "", "C"].map(name => Shape { name, rings: [triangle] })
}

test "a WKT shape that's cut short or empty is refused, and doesn't swallow the next" {
  shape = "POLYGON((0 0,4.5 0,0 -3))"
  expect read("A\tPOLYGON((0 0,4.5 0,0 -3\nB\t{shape}") fails Problem {
    message: "Line 2: “A” is missing a closing bracket. Was it cut short?",
  }

  expect read("{shape}\nPOLYGON((0 0,4.5 0,0 -3)\n{shape}") fails Problem {
    message: "“District 2” is missing a closing bracket. Was it cut short?",
  }

  expect read("POLYGON EMPTY\n{shape}") fails Problem {
    message: "Line 1: that shape has no points.",
  }

  expect read("{shape}\tA") fails Problem { message: "Line 1: “A” comes after the end of a shape." }
}

test "no jumble of WKT makes it panic" (picks: List<u8>) {
  parts = ["POLYGON", "(", ")", "0 0,1 0,0 1", ",0 0", "\n", "É", ":", "SRID=1;", " Z", " EMPTY"]
  _ = read(picks.map(pick => parts[pick % parts.size]).join("")) catch _ { return }
}

test "a height is dropped from a list of arrays" {
  text = "A: [[0, 0, 9], [4.5, 0, 9], [0, -3, 9], [0, 0, 9]]"
  expect read(text) == [Shape { name: "A", rings: [triangle] }]
}

test "points of which only some have a height are refused" {
  text = each("A: [[0, 0, 9], [4.5, 0], [0, -3, 9]]", "A: POLYGON((0 0 9, 4.5 0, 0 -3 9))")
  expect read(text) fails Problem { message: "Line 1: some points have a height, and some don't." }
}

// How a point is opened, divided and closed, and what comes between two points.
const punctuations = [
  ("", ",", "", " "),
  ("", " ", "", ", "),
  ("", "\t", "", ","),
  ("", ",", "", ";"),
  ("", ", ", "", "; "),
  ("[", ",", "]", ","),
  ("[", ", ", "]", ", "),
  ("(", " ", ")", ""),
]

test "points come back as they were written, with heights or without, in any punctuation" (
  spots: List<(i16, i16)>,
  height: i16?,
) {
  // The first point is like no other, so the outline never returns to it.
  ring = triangle[1..] + spots.map(((x, y)) => Position { x: F64(x), y: F64(y) })
  for (opening, divider, closing, between) in punctuations {
    tail: Text = if height is some(it) { "{divider}{it}" } else { "" }
    line = ring.map(it => "{opening}{it.x}{divider}{it.y}{tail}{closing}").join(between)
    expect read("A: {line}") == [Shape { name: "A", rings: [ring] }]
  }
}

test "a point that starts with a stray character isn't taken for a new district" {
  expect read("A\n0,0\n5,-1\n9,0\n−1.5, 5\n9,9\n5,8\n0,9") fails Problem {
    message: "Line 5: “−1.5” isn't a coordinate.",
  }
}

test "a line of invisible spaces is blank" {
  text = "A\n0,0 4.5,0 0,-3\n\u{a0}\n0,0 4.5,0 0,-3"
  expect read(text) == [Shape { name: "A", rings: [triangle, triangle] }]
}

const strays = ["−", "–", "l", "O", "~", "'", "\u{a0}", "\u{feff}", "\u{2003}"]

test "no stray character in a point makes a district" (x: i16, y: i16, pick: u8, place: u8) {
  (point, stray) = ("{x}.5, {y}.5", strays[pick % strays.size])
  at = place % (point.size + 1)
  for slip in [
    "{point[..at]}{stray}{point[at..]}",
    "{point[..at]}{stray}{point[min(at + 1, point.size)..]}",
  ] {
    shapes = read("A\n0,0 5,-1 9,0\n{slip}\n9,9 5,8 0,9") catch _ { continue }
    expect shapes.size == 1
  }
}

test "only its bracket ends a WKT ring" {
  split = read("A: POLYGON((0 0,9 0,9 9,\n\n5 12,0 9,-3 5,0 0))")
  expect split[0].rings.map(ring => ring.size) == [6]
  knotted = read("A: POLYGON((0 0,9 0,9 9,0 0,-9 0,-20 5,-20 -5,-9 0,-9 -9,0 -9,0 0))")
  expect knotted[0].rings.map(ring => ring.size) == [10]
}

type Few = Int where 0 <= it <= 2

test "a WKT ring has just the points between its brackets" (spots: List<(Few, Few, Few)>) {
  var text = "A: POLYGON((0 0,4.5 0,0 -3", ring = copy triangle
  for (x, y, newlines) in spots {
    text.add(",{"\n".repeat(newlines)}{x} {y}")
    ring.push(Position { x: F64(x), y: F64(y) })
  }

  expect read("{text},0 0))") == [Shape { name: "A", rings: [ring] }]
}

fn ring_of(spots: [(F64, F64)]) -> List<Position> { spots.map(((x, y)) => Position { x, y }) }

test "a column from a European spreadsheet has decimal commas" {
  (divider, (written, east)) = (each(";", "\t"), each(("11,5", 11.5), ("12", 12.0)))
  text = "Nord\n10,5;59,3\n{written};59,3\n{written};60,3\n10,5;60,3".replace(";", divider)
  rectangle = ring_of([(10.5, 59.3), (east, 59.3), (east, 60.3), (10.5, 60.3)])
  expect read(text) == [Shape { name: "Nord", rings: [rectangle] }]
}

test "in any other list, a comma still divides two numbers" {
  text = each(
    "Nord: 0,0;10,0;10,10;0,10",
    "Nord\n0,0;10,0\n10,10;0,10",
    "Nord\n0,0\t10,0\n10,10\n0,10",
    "Nord\n0,0\n10,0\n10,10;0,10",
    "Nord\n0,0 10,0\n10,10 0,10\n0,0",
    "Nord\nPOLYGON((\n0\t0,10\t0,\n10\t10,0\t10))",
  )
  square = ring_of([(0.0, 0.0), (10.0, 0.0), (10.0, 10.0), (0.0, 10.0)])
  expect read(text) == [Shape { name: "Nord", rings: [square] }]
}

// A spreadsheet has a point on each row. A list has commas between its numbers.
type Layout = semicolons | padded_semicolons | tabs | list_of_lines | list_on_one_line
type Ending = blank_line | first_point | new_name | name_beside_next

// Its spots are in hundredths, and come after three that are like no others.
type Written { layout: Layout, ending: Ending, spots: List<(i16, i16)>, has_note: Bool }

fn Layout.write(self, position: Position) -> Text {
  (x, y) = ("{position.x}".replace(".", ","), "{position.y}".replace(".", ","))
  match self {
    :semicolons => "{x};{y}\n"
    :padded_semicolons => " {x} ; {y}\r\n"
    :tabs => "{x}\t{y}\n"
    :list_of_lines => "{position.x},{position.y}\n"
    :list_on_one_line => "{position.x},{position.y};"
  }
}

test "each outline comes back as it was written, with decimal commas or without" (
  outlines: List<Written>,
) {
  var text = "A\n", expected = List<List<Position>>()
  for outline in outlines {
    spots = outline.spots.map(((x, y)) => (F64(x) / 100.0, F64(y) / 100.0))
    ring = ring_of([(400.5, -400.25), (401.0, 402.0), (-403.0, 0.5)]) + ring_of(spots)
    for position in ring { text += outline.layout.write(position) }
    if outline.ending is :first_point { text += outline.layout.write(ring[0]) }
    if not text.ends_with("\n") { text += "\n" }

    // A note may come only after a district's last point.
    if outline.has_note and outline.ending is :new_name | :name_beside_next { text += "# A note\n" }
    text += match outline.ending {
      :blank_line => "\n"
      :first_point => ""
      :new_name => "B\n"
      :name_beside_next => "C: "
    }

    expected.push(ring)
  }

  expect read(text).flat_map(shape => shape.rings) == expected
}

test "a spreadsheet's outline may repeat its closing point, or have WKT after it" {
  ending = each("0;0\n0;0", "0,0;0,0\n0,0;0,0", "POLYGON((0 0,1 0,0 1))")
  expect read("0;0\n4,5;0\n0;-3\n{ending}")[0].rings[0][..3] == triangle
  expect read("0;0\n4,5;0\n0;-3\n{ending}").size == if ending.has('(') { 2 } else { 1 }
}

test "a slip in a line that might have been a row is reported with that line" {
  expect read("A\n1;2\n3,5\t4\n\nB") fails Problem {
    message: "Line 3: each point needs two numbers, and one is left over.",
  }

  expect read("A\n10,5;59,3\n11,5;59,3\n11,5;6O,3\n10,5;60,3") fails Problem {
    message: "Line 4: “6O” isn't a coordinate.",
  }
}

// Each district's name, and the area of each of its outlines.
fn areas_in(text: Str) -> List<Text> {
  read(text).map(shape => {
    areas = shape.rings.map(ring => {
      laces = List.filled_by(ring.size, at => {
        next = ring[(at + 1) % ring.size]
        ring[at].x * next.y - next.x * ring[at].y
      })

      "{(laces.sum().abs() / 2.0).round_to(2)}"
    })

    "{shape.name}={areas.join("+")}"
  })
}

fn west_and_east(fifth_line: Str) -> Text {
  """
    West:
    -73.9,40.1
    -73.5,40.1
    -73.5,40.5
    {fifth_line}
    -73.7,40.7
    -73.9,40.5
    -74,40.3
    East: -73.5,40.1 -73.1,40.1 -73.1,40.5 -73.5,40.5
    """
}

test "one bad point is refused, and doesn't cut its district in two" {
  slip = each("-73.6.40.6", "-73.6-40.6", "NaN,NaN", "NA,40.6", "#N/A\t#N/A")
  message = complaint(west_and_east(slip))
  expect message.starts_with("Line 5: ") and message.contains("needs a colon")
  expect areas_in(west_and_east("-73.6,40.6")) == ["West=0.22", "East=0.16"]
}

const five_squares: Str = """
  Ward 1
  0,0 10,0 10,10 0,10
  北区
  10,0 20,0 20,10 10,10
  Washington, D.C.:
  20,0 30,0 30,10 20,10
  12-03:
  30,0 40,0 40,10 30,10
  West;POLYGON((40 0,50 0,50 10,40 10,40 0))
  """

test "a name needs a colon if it has no letter, or has a comma between its words" {
  expect areas_in(five_squares)
    == ["Ward 1=100", "北区=100", "Washington, D.C.=100", "12-03=100", "West=100"]
  (written, changed, line) = each(
    ("D.C.:", "D.C.", 5),
    ("12-03:", "12-03", 7),
    ("12-03:", "12", 7),
    ("12-03:", "12, North", 7),
    ("Ward 1", "North 0,5 0,2", 1),
  )
  message = complaint(five_squares.replace(written, changed))
  expect message.starts_with("Line {line}: ") and message.contains("needs a colon")
}

// What a spreadsheet or a script leaves where a number is missing.
const placeholders = ["NaN", "NA", "#N/A", "#DIV/0!", "null", "None", "inf", "?", "н/д", "欠損"]
const marks = [",", ", ", ";", "\t", ".", "-", "/", "|", "_", "\u{a0}", "，", "°", ""]

type Spoiled = first | second | both | mark

test "a point that's spoiled is read or refused on its line, and never starts a district" (
  spots: List<(i16, i16)>,
  spoiled: Spoiled,
  pick: u8,
  place: u8,
  has_brackets: Bool,
) {
  (placeholder, divider) = (placeholders[pick % placeholders.size], marks[place % 4])
  (x, y) = spots.first() else (1, 2)
  point: Text = match spoiled {
    :first => "{placeholder}{divider}{y}.5"
    :second => "{x}.5{divider}{placeholder}"
    :both => "{placeholder}{divider}{placeholder}"
    :mark => "{x}.5{marks[pick % marks.size]}{y}.5"
  }

  var lines: List<Text> = ["A", "0.25,0", "5,-1", "9,0"]
  lines += spots.map(((across, up)) => "{across},{up}")
  at = 1 + place % lines.size
  lines.insert(at, if has_brackets { "[{point}]," } else { point })
  shapes = read(lines.join("\n")) catch problem {
    expect problem.message.starts_with("Line {at + 1}: ")
    return
  }

  expect shapes.map(shape => (shape.name[..], shape.point_count())) == [("A", lines.size - 1)]
}

const name_words = [
  "Ward", "北区", "Київ", "حي", "वार्ड", "St.", "O'Hare", "(old)", "&", "No.7", "12-03",
]

test "words with a letter among them are a name, with no colon" (picks: List<u8>, first: u8) {
  words = [name_words[first % 7]] + picks.map(pick => name_words[pick % name_words.size])
  name = words.join(" ")
  expect read("{name}\n0,0 4.5,0 0,-3") == [Shape { name, rings: [triangle] }]
}

test "a closing point that's repeated at the end of its line doesn't run the next outlines together" {
  squares = """
    0,0 10,0 10,10 0,10 0,0 0,0
    20,0 30,0 30,10 20,10 20,0
    40,0 50,0 50,10 40,10 40,0
    """
  expect areas_in(squares) == ["=100", "=100", "=100"]
  expect areas_in("A:\n{squares}") == ["A=100+100+100"]
}

test "any other repeat of a closing point starts the next outline" {
  triangles = "0,0 10,0 10,10 0,0\n0,0 10,10 0,10 0,0"
  text = each(triangles, triangles.replace(" ", "\n"), triangles.replace("\n", " "))
  expect areas_in(text) == ["=50", "=50"]
}

test "the bracket that closes a list of points ends its outline" {
  neighbors = "[[0,0],[10,0],[10,10],[0,10]]\n[[10,0],[20,0],[20,10],[10,10]]"
  expect areas_in(neighbors) == ["=100", "=100"]

  holed = "A: [[[0,0],[100,0],[100,100],[0,100]],[[40,40],[60,40],[60,60],[40,60]]]"
  spread = "A:\n[\n[\n[0,0],\n[100,0],\n[100,100],\n[0,100]\n],\n[\n[40,40],\n[60,40],\n[60,60],\n[40,60]\n]\n]"
  expect areas_in(each(holed, spread)) == ["A=10000+400"]
}

test "brackets that hold several points each don't end an outline" {
  text =
    each("[0,0 10,0]\n[10,10 0,10]", "[[0,0 10,0]]\n[[10,10 0,10]]", "(0,0) (10,0)\n(10,10) (0,10)")
  expect areas_in(text) == ["=100"]
}

// What tells a reader that an outline is over, and whether its points are in brackets.
type Stop = blank_line | closing_point | square_bracket | round_bracket

// `breaks` says, one bit at a time, which points and brackets start a new line.
type Listed { stop: Stop, spots: List<(i16, i16)>, repeats: Few, breaks: u16, has_height: Bool }

// It starts with three points that are like no others.
fn Listed.ring(self, place: Int) -> List<Position> {
  ring_of([(F64(place) + 0.5, 0.5), (0.25, 1.0), (-0.25, 2.0)])
    + ring_of(@spots.map(((x, y)) => (F64(x), F64(y))))
}

fn Listed.write(self, ring: [Position]) -> Text {
  (opening, closing) = match @stop {
    :square_bracket => ("[", "]")
    :round_bracket => ("(", ")")
    else => ("", "")
  }

  height = if @has_height { ",7" } else { "" }
  var parts = ring.map(it => "{opening}{it.x},{it.y}{height}{closing}")
  closings = if @stop is :closing_point { @repeats + 1 } else { @repeats }
  if closings > 0 { parts.push(List.filled(closings, parts[0]).join(" ")) }
  if not opening.is_empty() { parts = ["{opening}"] + parts + ["{closing},"] }

  var text = ""
  for at, part in parts {
    text += if (@breaks >> (at % 16)) & 1 == 1 { "\n{part}" } else { " {part}" }
  }

  text.trim() + if @stop is :blank_line { "\n\n" } else { "\n" }
}

test "each outline has just its own points, however it's ended and broken into lines" (
  outlines: List<Listed>,
  is_named: Bool,
) {
  rings = List.filled_by(outlines.size, at => outlines[at].ring(at))
  text = List.filled_by(outlines.size, at => outlines[at].write(rings[at])).join("")
  if is_named {
    expect read("A: {text}") == [Shape { name: "A", rings }]
  } else {
    expect read(text) == rings.map(ring => Shape { name: "", rings: [ring] })
  }
}

fn two_wards(rest: Str) -> Text {
  "# From the county\nWard 1:\n0,0 10,0 10,10 0,10 0,0\n{rest}"
}

test "a note that may be a district's name is refused, and its ground goes to no other" {
  square = "10,0 20,0 20,10 10,10 10,0"
  expect complaint(two_wards("# 2 Ward\n{square}")).starts_with("Line 4: ")
  expect complaint(two_wards("# 5\tPOLYGON((10 0,20 0,20 10,10 10,10 0))")).starts_with("Line 4: ")
  expect areas_in(two_wards("# 2 Ward\nWard 2:\n{square}")) == ["Ward 1=100", "Ward 2=100"]
}

test "a note is refused if it holds a WKT shape, but not if it only speaks of one" {
  shape = each(
    "SRID=4326;MultiPolygon (((0 0,1 0,0 1)))",
    "GEOMETRYCOLLECTION(POLYGON((0 0,1 0,0 1)))",
    "POLYGON((\n0 0,1 0,0 1))",
  )
  expect complaint("# 5: {shape}\nA: 0,0 9,0 0,9").starts_with("Line 1: ")
  remark = each(
    "One polygon (north, south)",
    "As POLYGON((x y, …))",
    "A polygon (see the",
    "Polygon (1, 2)",
  )
  expect areas_in("# {remark}\nA: 0,0 10,0 0,10") == ["A=50"]
}

// A line, and the district that its points are on, if it has any.
type Placed = (Text, Int?)

// An `island` is under the name before it, if there's one.
type Kind = named | island | rows | closed | wkt | pinched

fn lines_of(kinds: [Kind]) -> List<Placed> {
  var lines = List<Placed>(), district = 0, is_under_a_name = false
  for kind in kinds {
    if kind is :named | :wkt or not is_under_a_name { district += 1 }
    if kind is :named | :wkt { is_under_a_name = kind is :named }
    written: List<Text> = match kind {
      :named => ["A:", "0,0 9,0", "0,9", ""]
      :island => ["[", "[0,0],[9,0],", "[0,9]", "]"]
      :rows => ["0,5;0", "9;0", "0;9", ""]
      :closed => ["0,0 9,0 0,9", "0,0"]
      :wkt => ["POLYGON((", "0 0,9 0,0 9),", "(1 1,2 1,1 2", "))"]
      :pinched => ["0,0 9,0 0,9 0,0", "-9,0 0,-9", ""]
    }

    lines += written.map(
      line => (line, if line.has('0') or line.has('1') { some(district) } else { none })
    )
  }

  lines
}

test "a note is refused between two points of one district, and changes nothing elsewhere" (
  kinds: List<Kind>,
  place: u16,
) {
  lines = lines_of(kinds)
  at = place % (lines.size + 1)
  (above, below) = (lines[..at].filter_map(line => line.1), lines[at..].filter_map(line => line.1))
  plain = lines.map(line => line.0)
  noted = (plain[..at] + ["# 2 Ward"] + plain[at..]).join("\n")
  if not above.is_empty() and above.last() == below.first() {
    expect complaint(noted).starts_with("Line {at + 1}: ")
  } else {
    expect read(noted) == read(plain.join("\n"))
  }
}

test "two districts on one line are refused, but a name may have a colon in it" {
  message = complaint(each("A: ", "") + "0,0 10,0 10,10 0,10; B: 10,0 20,0 20,10 10,10")
  expect message.starts_with("Line 1: ") and message.contains("each district on a new line")
  expect areas_in("Ward 1: North: 0,0 10,0 10,10 0,10") == ["Ward 1: North=100"]
  expect areas_in("1, 2, 3: 4, 5 and 6, 7: 0,0 10,0 10,10 0,10") == ["1, 2, 3: 4, 5 and 6, 7=100"]
}

// What comes between one district's last point and the next one's name.
const joints = ["\n", "\n\n", "; ", " ", "", "\t", " | ", ", "]

test "every district keeps its own points, or the first line that has two is refused" (
  picks: List<(u8, u8, Bool)>,
) {
  var text = "", expected = List<Shape>(), crowded_line: Int? = none
  for at, (style, pick, is_named_above) in picks {
    (opening, divider, closing, between) = punctuations[style % punctuations.size]
    joint = if at == 0 { "" } else { joints[pick % joints.size] }
    if at > 0 and not joint.has('\n') { crowded_line = crowded_line else text.lines().size }
    name: Text = ["B", "Ward 1: North", "12", "北区"][pick % 4]
    text += "{joint}{name}:" + if is_named_above { "\n" } else { " " }
    text += triangle.map(it => "{opening}{it.x}{divider}{it.y}{closing}").join(between)
    expected.push(Shape { name, rings: [triangle] })
  }

  if crowded_line is some(number) {
    expect complaint(text).starts_with("Line {number}: ")
  } else {
    expect read(text) == expected
  }
}

test "a slip is reported before a misplaced note, and that before a name with no points" {
  text = "A:\n0,0 10,0\n# corner\n10,10 0,10\n"
  expect complaint("{text}B: 20,0 30,0 30,x") == "Line 5: “x” isn't a coordinate."
  expect complaint(text + each("B: 20,0 30,0 30,10", "B:"))
    .starts_with("Line 3: that note is between two points of one district.")
}

test "a plain outline after a WKT shape belongs to it only if that has a name" {
  text = "A\tCURVEPOLYGON((0 0,10 0,10 10,0 10,0 0))\n"
    + "B POLYGON M ((10 0 7,20 0 7,20 10 7,10 10 7))\n30,0 35,0 35,5 30,5"
  expect areas_in(text) == ["A=100", "B=100+25"]
  unnamed = text.replace("B ", "")
  expect areas_in(unnamed) == ["A=100", "=100", "=25"]
  expect paste.read(unnamed).shapes.map(it => it.name) == ["A", "District 2", "District 3"]
}

test "a third column is a height only if bare commas divide the columns" {
  text = "A:\n0,0,5\n10,0,5\n10,10,5\n0,10,5"
  expect areas_in(text) == ["A=100"]
  expect complaint(text.replace(",", each("\t", ", ")))
    == "Line 2: each point needs two numbers, and one is left over."
}
