// Reads plain coordinate lists: a district's name, and then its points.
import ../problem { Problem }
import ./shape { Position, Shape, read_coordinate }

type Reader { shapes: List<Shape> = [], ring: List<Position> = [], has_just_closed: Bool = false }

pub fn read(text: Str) -> List<Shape> {
  var reader = Reader {}
  for index, line in text.lines() {
    reader.read_line(line.trim()) catch problem {
      fail Problem { message: "Line {index + 1}: {problem.message}" }
    }
  }

  reader.end_ring()
  reader.shapes
}

fn Reader.read_line(edit self, line: Str) {
  if line == "#" or line.starts_with("# ") { return }
  if line.is_empty() { return @end_ring() }
  if line.cut_last(':') is (name, some(rest)) {
    @start_shape(name.trim())
    @read_rings(rest)
  } else if is_name(line) {
    @start_shape(line)
  } else {
    @read_rings(line)
  }
}

// "1st Ward" and "Ward 1" are names, but "1O.5, 40.2" is a point with a slip in it.
fn is_name(line: Str) -> Bool {
  words = words_of(line)
  first = words.first() else return false
  if is_well_known_text(line) or first.to_float() is not none { return false }
  not (first[0] is '0'..='9' | '-' | '.' and words[words.size - 1].to_float() is not none)
}

fn is_well_known_text(line: Str) -> Bool { line.contains("POLYGON") and line.contains("(") }

fn Reader.read_rings(edit self, line: Str) {
  if not is_well_known_text(line) { return @read_points(line, has_heights(line.words().list())) }
  for ring in (line.cut('(').1 else "").split(')') {
    @read_points(ring, has_heights(ring.split(',').list()))
    @end_ring()
  }
}

// KML and some WKT give each point a third number.
fn has_heights(points: [Str]) -> Bool { points.all(point => words_of(point).size is 0 | 3) }

fn Reader.read_points(edit self, line: Str, skips_heights: Bool) {
  numbers = words_of(line).map(word => {
    read_coordinate(word)
      else fail Problem { message: "“{word.first_bytes(40)}” isn't a coordinate." }
  })

  if not skips_heights and numbers.size % 2 == 1 {
    fail Problem { message: "each point needs two numbers, and one is left over." }
  }

  for pair in numbers.chunks(if skips_heights { 3 } else { 2 }) {
    position = Position { x: pair[0], y: pair[1] }
    if @ring.size >= 3 and position == @ring[0] {
      @end_ring()
      @has_just_closed = true
    } else {
      @ring.push(position)
    }
  }
}

const separators = ascii_set(" \t,;()[]")

fn words_of(line: Str) -> List<Str> {
  var words = List<Str>(), start = line.bytes.skip(0, separators)
  while start < line.size {
    end = start + line.bytes[start..].find_in_or_end(separators)
    words.push(line[start..end])
    start = line.bytes.skip(end, separators)
  }

  words
}

fn Reader.start_shape(edit self, name: Str) {
  @end_ring()
  @shapes.push(Shape { name })
}

fn Reader.end_ring(edit self) {
  follows_closing = replace(edit @has_just_closed, false)
  if @ring.is_empty() { return }
  if @shapes.is_empty() { @shapes.push(Shape { name: "" }) }
  ring = replace(edit @ring, [])
  edit rings = @shapes[@shapes.size - 1].rings
  if ring.size >= 3 or not follows_closing { return rings.push(ring) }

  // These are too few to be a ring, so the last one was only passing through its start.
  edit last = rings[rings.size - 1]
  last += [last[0]] + ring
}
