// Reads plain coordinate lists and WKT: a district's name, and then its points.
import unicode
import ../problem { Problem }
import ./rows
import ./shape { Position, Shape, read_coordinate }
import ./wkt

// Between this invisible word joiner and a last colon, a line is a name, whatever it looks like.
pub const name_mark = "\u{2060}"

type Line { number: Size, text: Str }
type Row { line: Line, point: Position }

// The lines of the first and the last of some points.
type Span { first: Size = 0, last: Size = 0 }

// How far a plain list is through a point that has brackets of its own, such as [0, 0].
type Bracketed = outside | opened | has_point | closed

type Reader {
  shapes: List<Shape> = [],
  ring: List<Position> = [],
  // There's a span for each shape that has points.
  shape_spans: List<Span> = [],
  ring_span: Span = Span {},
  // Lines that may be a spreadsheet's. What their commas mean depends on how the outline goes on.
  held: List<Row> = [],
  has_just_closed: Bool = false,
  bracketed: Bracketed = :outside,
  // How many brackets are open in the WKT shape that's being read, which may take several lines.
  depth: Int = 0,
  has_just_opened: Bool = false,
}

pub fn read(text: Str) -> List<Shape> {
  var reader = Reader {}, notes = List<Line>()
  for index, untrimmed in text.lines() {
    line = Line { number: index + 1, text: unicode.trim(untrimmed) }
    if line.text == "#" or line.text.starts_with("# ") {
      if holds_a_shape(line.text) { fail line.misplaced_note("holds a WKT shape") }
      notes.push(line)
      continue
    }

    if reader.hold(line) { continue }
    if not reader.held.is_empty() { reader.read_held(is_list(line.text)) }
    reader.read_line(line.text, line.number) catch problem { fail line.blamed_for(problem) }
  }

  reader.read_held(false)
  if reader.depth > 0 { fail reader.cut_short() }
  reader.end_ring()
  if notes.first_where(note => reader.is_amid_a_shape(note.number)) is some(note) {
    fail note.misplaced_note("is between two points of one district")
  }

  reader.shapes
}

// A note may also speak of a shape, as "# One polygon (north, south)" does.
fn holds_a_shape(note: Str) -> Bool {
  start = wkt.find_start(note) else return false
  words = words_of(start.body)
  goes_on_below = not start.body.has(')') and words.all(is_number)
  goes_on_below or words.count(is_number) >= 4
}

fn is_number(word: Str) -> Bool { word.to_float() is not none }

fn Reader.is_amid_a_shape(self, number: Size) -> Bool {
  next = @shape_spans.partition_point(span => span.last < number)
  @shape_spans.get(next) is some(span) and span.first < number
}

fn Line.misplaced_note(self, fault: Str) -> Problem {
  @blamed_for(Problem {
    message: "that note {fault}. If it names a district, take off the “#” and put a colon after "
      + "the name. Otherwise, remove it.",
  })
}

fn Line.blamed_for(self, problem: Problem) -> Problem {
  Problem { message: "Line {@number}: {problem.message}" }
}

// Returns false if the line isn't a row, or its outline already has a line that isn't.
fn Reader.hold(edit self, line: Line) -> Bool {
  from line

  if @depth > 0 or not @ring.is_empty() { return false }
  @held.push(Row { line, point: rows.point_in(line.text) else return false })
  true
}

fn Reader.read_held(edit self, is_followed_by_list: Bool) {
  held = replace(edit @held, [])
  count = rows.count_in_outlines(held.map(row => row.point), is_followed_by_list)
  for row in held[..count] { @add_point(row.point, row.line.number) }
  for row in held[count..] {
    @read_list(row.line.text, row.line.number) catch problem { fail row.line.blamed_for(problem) }
  }
}

fn Reader.read_line(edit self, line: Str, number: Size) {
  from line

  if line.is_empty() and @depth == 0 { return @end_ring() }
  if @depth == 0 and line.strip_prefix(name_mark)?.strip_suffix(":") is some(name) {
    return @start_shape(name)
  }

  if wkt.is_empty_shape(line) { fail Problem { message: "that shape has no points." } }
  if @depth > 0 or wkt.find_start(line) is not none {
    @read_wkt(line, number)
  } else if line.cut_last(':') is (name, some(rest)) {
    if name.split(':').any(starts_with_two_points) {
      fail Problem { message: "there are points before a name. Start each district on a new line." }
    }

    @start_shape(name.trim())
    if not @hold(Line { number, text: rest.trim() }) { @read_list(rest, number) }
  } else if is_name(line) {
    if needs_colon(line) { fail neither_point_nor_name(line) }
    @start_shape(line)
  } else {
    @read_list(line, number) catch problem {
      // A line such as "12" or "12, North" has no point in it, so it may be meant as a name.
      if words_of(line).count(word => word.bytes.any(byte => byte.is_digit())) >= 2 { fail problem }
      fail Problem {
        message: "{problem.message} If that line is a name, it needs a colon after it.",
      }
    }
  }
}

fn starts_with_two_points(text: Str) -> Bool {
  words = words_of(text)
  words.size >= 4 and words[..4].all(is_number)
}

// Without one, "-73.6.40.6" and "NaN,NaN" are more likely to be bad points than names.
fn needs_colon(name: Str) -> Bool {
  not name.chars.any(unicode.is_letter)
    or name.trim_chars(separators).find_in(cell_dividers) is not none
}

fn neither_point_nor_name(line: Str) -> Problem {
  Problem {
    message: "“{line.first_bytes(40)}” isn't a point. A name with no letter, or with a comma, "
      + "semicolon or tab in it, needs a colon after it.",
  }
}

// Whether the line has nothing but points.
fn is_list(line: Str) -> Bool {
  not (line.is_empty() or wkt.find_start(line) is not none or line.has(':') or is_name(line))
}

// "1st Ward" and "Ward 1" are names, but "1O.5, 40.2" and "l0.5, 40.2" are points with slips in.
fn is_name(line: Str) -> Bool {
  words = words_of(line)
  first = words.first() else return false
  if is_number(first) { return false }
  if words.size == 1 { return true }
  last = words[words.size - 1]
  if first[0] is '0'..='9' | '-' | '.' and is_number(last) { return false }
  not (is_nearly_a_number(first) and is_nearly_a_number(last))
}

fn is_nearly_a_number(word: Str) -> Bool {
  strays = word.char_count() - word.bytes.count(byte => byte is '0'..='9' | '-' | '.')
  strays <= 1 and word.bytes.any(byte => byte.is_digit())
}

const list_brackets = ascii_set("()[]")

fn Reader.read_list(edit self, line: Str, line_number: Size) {
  size = point_size(points_in(line), [3])
  positions = positions_in(line, size)

  // The points after this one only repeat it.
  last_new = (positions.find_last_where(it => it != positions[positions.size - 1]) else -1) + 1

  // The points are added a bracket at a time, since any bracket may end the outline.
  var rest = line, numbers = 0, added = 0
  loop {
    (piece, after) = rest.cut_in(list_brackets)
    numbers = if after is none { positions.size * size } else { numbers + words_of(piece).size }
    for at in added..numbers / size {
      is_spare = at > last_new and @has_just_closed and @ring.is_empty()
      if not is_spare { @add_point(positions[at], line_number) }
      @bracketed = if @bracketed is :opened { :has_point } else { :outside }
    }

    added = numbers / size
    @pass_bracket(rest.get(piece.size) else return)
    rest = rest[piece.size + 1..]
  }
}

// A bracket that closes straight after a point's own is the end of their list.
fn Reader.pass_bracket(edit self, bracket: u8) {
  if bracket is '(' | '[' {
    @bracketed = :opened
    return
  }

  if @bracketed is :closed { @end_ring() }
  @bracketed = if @bracketed is :has_point { :closed } else { :outside }
}

// The line's points, cut apart by whichever mark leaves two or three numbers in each. If none does,
// the numbers are just paired off.
fn points_in(line: Str) -> List<Str> {
  for mark in "]);,".bytes {
    if not line.has(mark) { continue }
    points = line.split(mark).list().filter(point => not words_of(point).is_empty())
    if points.size > 1 and points.all(point => words_of(point).size is 2 | 3) { return points }
  }

  line.words().list()
}

const brackets = ascii_set("()")

fn Reader.read_wkt(edit self, line: Str, line_number: Size) {
  var rest = line
  while not rest.is_empty() {
    if @depth == 0 { rest = @start_wkt(rest) }
    (piece, after) = rest.cut_in(brackets)
    if rest.get(piece.size) == '(' {
      // Only a collection's members have anything before their brackets.
      if not words_of(wkt.before_keyword(piece) else piece).is_empty() { fail @cut_short() }

      // Two brackets in a row open a polygon, and one alone opens a further ring of it.
      if @has_just_opened { @shapes[@shapes.size - 1].start_polygon() }
      @has_just_opened = true
      @depth += 1
    } else {
      size = point_size(piece.split(',').list(), [3, 4])
      for position in positions_in(piece, size) { @add_point(position, line_number) }
      if after is none { return }
      if @ring.size > 3 and @ring.first() == @ring.last() { _ = @ring.pop() }
      @end_ring()
      @has_just_opened = false
      @depth -= 1
    }

    rest = after else return
    if @depth == 0 { rest = rest.trim_start_chars(separators) }
  }
}

// Returns the text from the shape's first bracket on.
fn Reader.start_wkt(edit self, text: Str) -> Str {
  start = wkt.find_start(text)
    else fail Problem { message: "“{text.first_bytes(40)}” comes after the end of a shape." }
  @end_ring()
  is_named_above = @shapes.last() is some(above) and above.rings.is_empty()
  if not (start.name.is_empty() and is_named_above) { @start_shape(start.name) }
  start.body
}

fn Reader.cut_short(self) -> Problem {
  name = @shapes[@shapes.size - 1].name
  label: Text = if name.is_empty() { "District {@shapes.size}" } else { name.first_bytes(60) }
  Problem { message: "“{label}” is missing a closing bracket. Was it cut short?" }
}

// How many numbers each point has. KML and some WKT add a height, and WKT may add a measure too.
fn point_size(points: [Str], longer_sizes: [Size]) -> Size {
  sizes = points.map(point => words_of(point).size).filter(size => size > 0)
  if sizes.has(2) and sizes.has(3) and sizes.all(size => size is 2 | 3) {
    fail Problem { message: "some points have a height, and some don't." }
  }

  longer_sizes.first_where(longer => sizes.all(size => size == longer)) else 2
}

fn positions_in(line: Str, size: Size) -> List<Position> {
  numbers = words_of(line).map(word => {
    read_coordinate(word)
      else fail Problem { message: "“{word.first_bytes(40)}” isn't a coordinate." }
  })

  if size == 2 and numbers.size % 2 == 1 {
    fail Problem { message: "each point needs two numbers, and one is left over." }
  }

  numbers.chunks(size).map(pair => Position { x: pair[0], y: pair[1] })
}

fn Reader.add_point(edit self, position: Position, line_number: Size) {
  if @ring.is_empty() { @ring_span.first = line_number }
  @ring_span.last = line_number
  if @depth == 0 and @ring.size >= 3 and position == @ring[0] {
    @end_ring()
    @has_just_closed = true
  } else {
    @ring.push(position)
  }
}

const separators = ascii_set(" \t,;()[]")
const cell_dividers = ascii_set("\t,;")

fn words_of(line: Str) -> List<Str> {
  var words = List<Str>(), start = line.bytes.skip(0, separators)
  while start < line.size {
    end = start + line.bytes[start..].find_in_or_end(separators)
    words.push(line[start..end])
    start = line.bytes.skip(end, separators)
  }

  words
}

fn Reader.start_shape(edit self, name: Str) {
  @end_ring()
  @shapes.push(Shape { name })
}

fn Reader.end_ring(edit self) {
  follows_closing = replace(edit @has_just_closed, false)
  if @ring.is_empty() { return }
  ring = replace(edit @ring, [])
  if ring.size < 3 and follows_closing {
    // These are too few to be a ring, so the last one was only passing through its start.
    edit rings = @shapes[@shapes.size - 1].rings
    edit last = rings[rings.size - 1]
    last += [last[0]] + ring
  } else {
    if not @takes_another_ring() { @shapes.push(Shape { name: "" }) }
    if @shapes[@shapes.size - 1].rings.is_empty() { @shape_spans.push(@ring_span) }
    @shapes[@shapes.size - 1].rings.push(ring)
  }

  @shape_spans[@shape_spans.size - 1].last = @ring_span.last
}

// Only a name, or the brackets of a WKT shape, can make several outlines one district.
fn Reader.takes_another_ring(self) -> Bool {
  last = @shapes.last() else return false
  last.rings.is_empty() or not last.name.is_empty() or @depth > 0
}
