// Reads a spreadsheet's rows, in which a comma is a decimal comma.
import ./line { Line }
import ./plain { PlainReader }
import ./shape { Position, read_coordinate }

// A line that may be a spreadsheet's. What its commas mean depends on how its outline goes on.
pub data Row { line: Line, point: Position }

// Reads a run of rows, now that it's known what follows them. Any that turn out to be part of an
// ordinary list are read as that.
pub fn read(rows: [Row], is_followed_by_list: Bool, edit reader: PlainReader) {
  count = count_in_outlines(rows.map(row => row.point), is_followed_by_list)
  for row in rows[..count] { reader.add_point(row.point, row.line.number) }
  for row in rows[count..] {
    reader.read(row.line.text, row.line.number) catch problem { fail row.line.blamed_for(problem) }
  }
}

// The line's point, if it's just two numbers with a semicolon or a tab between them.
pub fn point_in(line: Str) -> Position? {
  (x, some(y)) = line.cut(if line.has(';') { ';' } else { '\t' }) else return none
  Position { x: try number_in(x.trim()), y: try number_in(y.trim()) }
}

fn number_in(word: Str) -> F64? {
  (whole, some(fraction)) = word.cut(',') else return read_coordinate(word)
  is_inside = (try whole.bytes.last()).is_digit() and (try fraction.bytes.first()).is_digit()
  if is_inside { read_coordinate("{whole}.{fraction}") } else { none }
}

// How many of these rows, from the first, make outlines of three rows or more and of nothing else.
// If a list follows on from them, it's part of their last outline, unless that has been closed.
fn count_in_outlines(points: [Position], is_followed_by_list: Bool) -> Size {
  if not is_followed_by_list {
    return if points.size >= 3 { points.size } else { 0 }
  }

  var start = 0
  for at, point in points {
    if at >= start + 3 and point == points[start] { start = at + 1 }
  }

  start
}

expect point_in("-1,5e2 ; 3.25") == Position { x: -150.0, y: 3.25 }

expect ["1,5 2,5", "1;2;3", "1;2;", "1,;2", ",5;2", "1, 5;2", "1.000,5;2", "1,0,0;2", "1;"].all(
  line => point_in(line) is none
)
