// Reads a paste of plain coordinate lists and WKT. This decides what kind each line is, and hands
// it to the module that has the rules for that kind.
import unicode
import ./line { Line }
import ./names
import ./notes
import ./plain { PlainReader }
import ./rows { Row }
import ./shape { Position, Shape }
import ./shape_list { ShapeList }
import ./wkt { WktReader }

// A `row` is a point that may be from a spreadsheet, and a `name` may have points after it.
type LineKind = note | wkt | row(Position) | blank | name | points

type Reader {
  found: ShapeList = ShapeList(),
  plain: PlainReader = PlainReader(),
  wkt: WktReader = WktReader(),
  // These rows wait for the line that shows how their outline goes on.
  held: List<Row> = [],
  notes: List<Line> = [],
}

pub fn read(text: Str) -> List<Shape> {
  var reader = Reader {}
  for index, untrimmed in text.lines() {
    line = Line { number: index + 1, text: unicode.trim(untrimmed) }
    kind = reader.kind_of(line.text)
    if kind is not (:note | :row(_)) { reader.read_held(kind is :points) }
    reader.read_line(line, kind) catch problem { fail line.blamed_for(problem) }
  }

  reader.read_held(false)
  reader.wkt.check_finished(reader.found)
  reader.collect_outlines()
  notes.check_outside_districts(reader.notes, reader.found)
  reader.found.shapes
}

// The first that fits is the line's kind.
fn Reader.kind_of(self, line: Str) -> LineKind {
  if notes.is_note(line) { return :note }
  if @wkt.is_in_a_shape() { return :wkt }
  if @plain.is_between_outlines() and rows.point_in(line) is some(point) { return :row(point) }
  if line.is_empty() { return :blank }
  if wkt.find_start(line) is not none and not names.is_marked(line) { return :wkt }
  if names.starts_with_a_name(line) { :name } else { :points }
}

fn Reader.read_line(edit self, line: Line, kind: LineKind) {
  from line

  if kind is :wkt | :name | :points { wkt.check_not_empty(line.text) }
  match kind {
    :note => {
      notes.check_holds_no_shape(line.text)
      @notes.push(line)
    }
    :wkt => {
      @collect_outlines()
      @wkt.read(line.text, line.number, edit @found)
    }
    :row(point) => @held.push(Row { line, point })
    :blank => @plain.end_outline()
    :name => @read_name(line)
    :points => @plain.read(line.text, line.number) catch problem {
      fail names.with_advice(problem, line.text)
    }
  }
}

fn Reader.read_name(edit self, line: Line) {
  from line

  (name, rest) = names.split_off(line.text)
  @collect_outlines()
  @found.start_shape(name)
  match rows.point_in(rest.trim()) {
    some(point) => @held.push(Row { line: Line { ..line, text: rest.trim() }, point })
    none => @plain.read(rest, line.number)
  }
}

fn Reader.read_held(edit self, is_followed_by_list: Bool) {
  if @held.is_empty() { return }
  rows.read(@held, is_followed_by_list, edit @plain)
  @held.clear()
}

// Gives the plain outlines to their districts, before another district starts.
fn Reader.collect_outlines(edit self) {
  for ring in take @plain.take_outlines() { @found.add_plain_ring(ring) }
}
