// Reads WKT shapes, and tells each from the name that comes before it.
import ../problem { Problem }
import ./shape_list { PastedRing, ShapeList }
import ./words { point_size, positions_in, separators, words_of }

// A keyword comes before any that it ends with.
const keywords = ["GEOMETRYCOLLECTION", "MULTIPOLYGON", "CURVEPOLYGON", "POLYGON"]
const dimensions = ["ZM", "Z", "M"]
const dividers = ascii_set(" \t,;|:")
const brackets = ascii_set("()")

// A shape may run over several lines, so this keeps how far through one it is.
pub type WktReader {
  // How many brackets are open.
  depth: Int = 0,
  has_just_opened: Bool = false,
  ring: PastedRing = PastedRing {},
}

pub fn WktReader.new() -> WktReader { WktReader {} }

pub fn WktReader.is_in_a_shape(self) -> Bool { @depth > 0 }

pub fn WktReader.read(edit self, line: Str, line_number: Size, edit found: ShapeList) {
  var rest = line
  while not rest.is_empty() {
    if not @is_in_a_shape() {
      start = find_start(rest)
        else fail Problem { message: "“{rest.first_bytes(40)}” comes after the end of a shape." }
      found.start_wkt_shape(start.name)
      rest = start.body
    }

    (piece, after) = rest.cut_in(brackets)
    if rest.get(piece.size) == '(' {
      @open_bracket(piece, edit found)
    } else {
      size = point_size(piece.split(',').list(), [3, 4])
      for point in positions_in(piece, size) { @ring.add(point, line_number) }
      if after is not none { @close_bracket(edit found) }
    }

    rest = after else return
    if not @is_in_a_shape() { rest = rest.trim_start_chars(separators) }
  }
}

fn WktReader.open_bracket(edit self, before: Str, edit found: ShapeList) {
  // Only a collection's members have anything before their brackets.
  if not words_of(before_keyword(before) else before).is_empty() { fail cut_short(found) }

  // Two brackets in a row open a polygon, and one alone opens a further ring of it.
  if @has_just_opened { found.start_polygon() }
  @has_just_opened = true
  @depth += 1
}

// Only this ends a ring, so one may pass through its first point.
fn WktReader.close_bracket(edit self, edit found: ShapeList) {
  var ring = replace(edit @ring, PastedRing {})
  if ring.points.size > 3 and ring.points.first() == ring.points.last() { _ = ring.points.pop() }
  if not ring.points.is_empty() { found.add_to_last(ring) }
  @has_just_opened = false
  @depth -= 1
}

pub fn WktReader.check_finished(self, found: ShapeList) {
  if @is_in_a_shape() { fail cut_short(found) }
}

fn cut_short(found: ShapeList) -> Problem {
  name = found.shapes[found.shapes.size - 1].name
  label: Text = if name.is_empty() { "District {found.shapes.size}" } else { name.first_bytes(60) }
  Problem { message: "“{label}” is missing a closing bracket. Was it cut short?" }
}

// `body` runs from the shape's first bracket to the end of the line.
pub data Start { name: Str, body: Str }

pub fn find_start(line: Str) -> Start? {
  var from = 0
  while line.bytes[from..].find('(') is some(offset) {
    bracket = from + offset
    if before_keyword(line[..bracket]) is some(head) and not is_aside(line[bracket + 1..]) {
      return Start { name: without_srid(head).trim_end_chars(dividers), body: line[bracket..] }
    }

    from = bracket + 1
  }

  none
}

// A shape such as "POLYGON EMPTY" has no bracket, so its line could pass for a name or for points.
pub fn check_not_empty(line: Str) {
  head = before_any(line, ["EMPTY"]) else return
  if before_keyword(head) is not none { fail Problem { message: "that shape has no points." } }
}

// If the text ends with a keyword such as "POLYGON Z", this is what comes before that.
fn before_keyword(text: Str) -> Str? {
  before_any(before_any(text, dimensions) else text, keywords)
}

fn before_any(text: Str, endings: [Str]) -> Str? {
  trimmed = text.trim_end()
  ending = try endings.first_where(it => trimmed.last_bytes(it.size).equals_no_case_ascii(it))
  trimmed[..trimmed.size - ending.size]
}

// The brackets in a name such as "Polygon (2)" hold no list of points.
fn is_aside(after_bracket: Str) -> Bool {
  (inside, rest) = after_bracket.cut(')')
  rest is not none and not inside.has('(') and not inside.has(',')
}

fn without_srid(head: Str) -> Str {
  (before, some(code)) =
    (head.trim_end().strip_suffix(";") else return head).cut_last('=') else return head
  if code.to_int() is none { return head }
  before_any(before, ["SRID"]) else head
}
