// Cuts the points of a plain list into outlines. One ends at a return to its first point, at the
// bracket that closes its list, or when the reader is told that it has.
import ./shape { Position }
import ./shape_list { PastedRing }
import ./words { point_size, positions_in, words_of }

const list_brackets = ascii_set("()[]")

// How far the list is through a point that has brackets of its own, such as [0, 0].
type Bracketed = outside | opened | has_point | closed

pub type PlainReader {
  ended: List<PastedRing> = [],
  ring: PastedRing = PastedRing {},
  // The last outline returned to its first point, and nothing has come between that and this one.
  follows_a_return: Bool = false,
  bracketed: Bracketed = :outside,
}

pub fn PlainReader.new() -> PlainReader { PlainReader {} }

pub fn PlainReader.is_between_outlines(self) -> Bool { @ring.points.is_empty() }

// The outlines that have been read since this was last called.
pub fn PlainReader.take_outlines(edit self) -> List<PastedRing> {
  @end_outline()
  replace(edit @ended, [])
}

pub fn PlainReader.read(edit self, line: Str, line_number: Size) {
  size = point_size(points_in(line), [3])
  positions = positions_in(line, size)

  // The points after this one only repeat it. If it closes an outline, they're dropped.
  last_new = (positions.find_last_where(it => it != positions[positions.size - 1]) else -1) + 1
  var is_dropping = false

  // The points are added a bracket at a time, since any bracket may end the outline.
  var rest = line, numbers = 0, added = 0
  loop {
    (piece, after) = rest.cut_in(list_brackets)
    numbers = if after is none { positions.size * size } else { numbers + words_of(piece).size }
    for at in added..numbers / size {
      if not is_dropping {
        @add_point(positions[at], line_number)
        is_dropping = at >= last_new and @is_between_outlines()
      }

      @bracketed = if @bracketed is :opened { :has_point } else { :outside }
    }

    added = numbers / size
    if @pass_bracket(rest.get(piece.size) else return) {
      @end_outline()
      is_dropping = false
    }

    rest = rest[piece.size + 1..]
  }
}

// The line's points, cut apart by whichever mark leaves two or three numbers in each. If none does,
// the numbers are just paired off.
fn points_in(line: Str) -> List<Str> {
  for mark in "]);,".bytes {
    if not line.has(mark) { continue }
    points = line.split(mark).list().filter(point => not words_of(point).is_empty())
    if points.size > 1 and points.all(point => words_of(point).size is 2 | 3) { return points }
  }

  line.words().list()
}

// Returns true if it ends a list, as a bracket does that closes straight after a point's own.
fn PlainReader.pass_bracket(edit self, bracket: u8) -> Bool {
  if bracket is '(' | '[' {
    @bracketed = :opened
    return false
  }

  ends_a_list = @bracketed is :closed
  @bracketed = if @bracketed is :has_point { :closed } else { :outside }
  ends_a_list
}

pub fn PlainReader.add_point(edit self, point: Position, line_number: Size) {
  if @ring.points.size < 3 or point != @ring.points[0] { return @ring.add(point, line_number) }
  @ring.lines.last = line_number
  @end_outline()
  @follows_a_return = true
}

pub fn PlainReader.end_outline(edit self) {
  follows_a_return = replace(edit @follows_a_return, false)
  if @is_between_outlines() { return }
  ring = replace(edit @ring, PastedRing {})
  if ring.points.size >= 3 or not follows_a_return { return @ended.push(ring) }

  // These are too few to be an outline, so the last one was only passing through its start.
  edit last = @ended[@ended.size - 1]
  last.points += [last.points[0]] + ring.points
  last.lines.last = ring.lines.last
}
