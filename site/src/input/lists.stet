// Reads plain coordinate lists and WKT: a district's name, and then its points.
import unicode
import ../problem { Problem }
import ./line { Line }
import ./names
import ./notes
import ./rows
import ./shape { Position, Shape }
import ./wkt
import ./words { point_size, positions_in, separators, words_of }

type Row { line: Line, point: Position }

// The lines of the first and the last of some points.
type Span { first: Size = 0, last: Size = 0 }

// How far a plain list is through a point that has brackets of its own, such as [0, 0].
type Bracketed = outside | opened | has_point | closed

type Reader {
  shapes: List<Shape> = [],
  ring: List<Position> = [],
  // There's a span for each shape that has points.
  shape_spans: List<Span> = [],
  ring_span: Span = Span {},
  // Lines that may be a spreadsheet's. What their commas mean depends on how the outline goes on.
  held: List<Row> = [],
  has_just_closed: Bool = false,
  bracketed: Bracketed = :outside,
  // How many brackets are open in the WKT shape that's being read, which may take several lines.
  depth: Int = 0,
  has_just_opened: Bool = false,
}

// A `name` may have points after it. A `row` is a point that may be from a spreadsheet.
type LineKind = note | wkt | row(Position) | blank | name | points

pub fn read(text: Str) -> List<Shape> {
  var reader = Reader {}, skipped = List<Line>()
  for index, untrimmed in text.lines() {
    line = Line { number: index + 1, text: unicode.trim(untrimmed) }
    kind = reader.kind_of(line.text)
    if kind is not (:note | :row(_)) { reader.read_held(kind is :points) }
    if kind is :note { skipped.push(line) }
    reader.read_line(line, kind) catch problem { fail line.blamed_for(problem) }
  }

  reader.read_held(false)
  if reader.depth > 0 { fail reader.cut_short() }
  reader.end_ring()
  if skipped.first_where(note => reader.is_amid_a_shape(note.number)) is some(note) {
    fail note.blamed_for(notes.misplaced("is between two points of one district"))
  }

  reader.shapes
}

// The first that fits is the line's kind.
fn Reader.kind_of(self, line: Str) -> LineKind {
  if notes.is_note(line) { return :note }
  if @depth > 0 { return :wkt }
  if @ring.is_empty() and rows.point_in(line) is some(point) { return :row(point) }
  if line.is_empty() { return :blank }
  if wkt.find_start(line) is not none and not names.is_marked(line) { return :wkt }
  if names.starts_with_a_name(line) { :name } else { :points }
}

fn Reader.read_line(edit self, line: Line, kind: LineKind) {
  from line

  if kind is :wkt | :name | :points and wkt.is_empty_shape(line.text) {
    fail Problem { message: "that shape has no points." }
  }

  match kind {
    :note => notes.check_holds_no_shape(line.text)
    :wkt => @read_wkt(line.text, line.number)
    :row(point) => @held.push(Row { line, point })
    :blank => @end_ring()
    :name => {
      (name, rest) = names.split_off(line.text)
      @start_shape(name)
      match rows.point_in(rest.trim()) {
        some(point) => @held.push(Row { line: Line { ..line, text: rest.trim() }, point })
        none => @read_list(rest, line.number)
      }
    }
    :points => @read_list(line.text, line.number) catch problem {
      fail names.with_advice(problem, line.text)
    }
  }
}

fn Reader.is_amid_a_shape(self, number: Size) -> Bool {
  next = @shape_spans.partition_point(span => span.last < number)
  @shape_spans.get(next) is some(span) and span.first < number
}

fn Reader.read_held(edit self, is_followed_by_list: Bool) {
  if @held.is_empty() { return }
  held = replace(edit @held, [])
  count = rows.count_in_outlines(held.map(row => row.point), is_followed_by_list)
  for row in held[..count] { @add_point(row.point, row.line.number) }
  for row in held[count..] {
    @read_list(row.line.text, row.line.number) catch problem { fail row.line.blamed_for(problem) }
  }
}

const list_brackets = ascii_set("()[]")

fn Reader.read_list(edit self, line: Str, line_number: Size) {
  size = point_size(points_in(line), [3])
  positions = positions_in(line, size)

  // The points after this one only repeat it.
  last_new = (positions.find_last_where(it => it != positions[positions.size - 1]) else -1) + 1

  // The points are added a bracket at a time, since any bracket may end the outline.
  var rest = line, numbers = 0, added = 0
  loop {
    (piece, after) = rest.cut_in(list_brackets)
    numbers = if after is none { positions.size * size } else { numbers + words_of(piece).size }
    for at in added..numbers / size {
      is_spare = at > last_new and @has_just_closed and @ring.is_empty()
      if not is_spare { @add_point(positions[at], line_number) }
      @bracketed = if @bracketed is :opened { :has_point } else { :outside }
    }

    added = numbers / size
    @pass_bracket(rest.get(piece.size) else return)
    rest = rest[piece.size + 1..]
  }
}

// A bracket that closes straight after a point's own is the end of their list.
fn Reader.pass_bracket(edit self, bracket: u8) {
  if bracket is '(' | '[' {
    @bracketed = :opened
    return
  }

  if @bracketed is :closed { @end_ring() }
  @bracketed = if @bracketed is :has_point { :closed } else { :outside }
}

// The line's points, cut apart by whichever mark leaves two or three numbers in each. If none does,
// the numbers are just paired off.
fn points_in(line: Str) -> List<Str> {
  for mark in "]);,".bytes {
    if not line.has(mark) { continue }
    points = line.split(mark).list().filter(point => not words_of(point).is_empty())
    if points.size > 1 and points.all(point => words_of(point).size is 2 | 3) { return points }
  }

  line.words().list()
}

const brackets = ascii_set("()")

fn Reader.read_wkt(edit self, line: Str, line_number: Size) {
  var rest = line
  while not rest.is_empty() {
    if @depth == 0 { rest = @start_wkt(rest) }
    (piece, after) = rest.cut_in(brackets)
    if rest.get(piece.size) == '(' {
      // Only a collection's members have anything before their brackets.
      if not words_of(wkt.before_keyword(piece) else piece).is_empty() { fail @cut_short() }

      // Two brackets in a row open a polygon, and one alone opens a further ring of it.
      if @has_just_opened { @shapes[@shapes.size - 1].start_polygon() }
      @has_just_opened = true
      @depth += 1
    } else {
      size = point_size(piece.split(',').list(), [3, 4])
      for position in positions_in(piece, size) { @add_point(position, line_number) }
      if after is none { return }
      if @ring.size > 3 and @ring.first() == @ring.last() { _ = @ring.pop() }
      @end_ring()
      @has_just_opened = false
      @depth -= 1
    }

    rest = after else return
    if @depth == 0 { rest = rest.trim_start_chars(separators) }
  }
}

// Returns the text from the shape's first bracket on.
fn Reader.start_wkt(edit self, text: Str) -> Str {
  start = wkt.find_start(text)
    else fail Problem { message: "“{text.first_bytes(40)}” comes after the end of a shape." }
  @end_ring()
  is_named_above = @shapes.last() is some(above) and above.rings.is_empty()
  if not (start.name.is_empty() and is_named_above) { @start_shape(start.name) }
  start.body
}

fn Reader.cut_short(self) -> Problem {
  name = @shapes[@shapes.size - 1].name
  label: Text = if name.is_empty() { "District {@shapes.size}" } else { name.first_bytes(60) }
  Problem { message: "“{label}” is missing a closing bracket. Was it cut short?" }
}

fn Reader.add_point(edit self, position: Position, line_number: Size) {
  if @ring.is_empty() { @ring_span.first = line_number }
  @ring_span.last = line_number
  if @depth == 0 and @ring.size >= 3 and position == @ring[0] {
    @end_ring()
    @has_just_closed = true
  } else {
    @ring.push(position)
  }
}

fn Reader.start_shape(edit self, name: Str) {
  @end_ring()
  @shapes.push(Shape { name })
}

fn Reader.end_ring(edit self) {
  follows_closing = replace(edit @has_just_closed, false)
  if @ring.is_empty() { return }
  ring = replace(edit @ring, [])
  if ring.size < 3 and follows_closing {
    // These are too few to be a ring, so the last one was only passing through its start.
    edit rings = @shapes[@shapes.size - 1].rings
    edit last = rings[rings.size - 1]
    last += [last[0]] + ring
  } else {
    if not @takes_another_ring() { @shapes.push(Shape { name: "" }) }
    if @shapes[@shapes.size - 1].rings.is_empty() { @shape_spans.push(@ring_span) }
    @shapes[@shapes.size - 1].rings.push(ring)
  }

  @shape_spans[@shape_spans.size - 1].last = @ring_span.last
}

// Only a name, or the brackets of a WKT shape, can make several outlines one district.
fn Reader.takes_another_ring(self) -> Bool {
  last = @shapes.last() else return false
  last.rings.is_empty() or not last.name.is_empty() or @depth > 0
}
