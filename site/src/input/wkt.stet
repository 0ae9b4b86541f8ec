// Tells a WKT shape from the name that comes before it.

// A keyword comes before any that it ends with.
const keywords = ["GEOMETRYCOLLECTION", "MULTIPOLYGON", "CURVEPOLYGON", "POLYGON"]
const dimensions = ["ZM", "Z", "M"]
const dividers = ascii_set(" \t,;|:")

// `body` runs from the shape's first bracket to the end of the line.
pub data Start { name: Str, body: Str }

pub fn find_start(line: Str) -> Start? {
  var from = 0
  while line.bytes[from..].find('(') is some(offset) {
    bracket = from + offset
    if before_keyword(line[..bracket]) is some(head) and not is_aside(line[bracket + 1..]) {
      return Start { name: without_srid(head).trim_end_chars(dividers), body: line[bracket..] }
    }

    from = bracket + 1
  }

  none
}

// Whether the line ends in a shape that has no points.
pub fn is_empty_shape(line: Str) -> Bool {
  before_keyword(before_any(line, ["EMPTY"]) else return false) is not none
}

// If the text ends with a keyword such as "POLYGON Z", this is what comes before that.
pub fn before_keyword(text: Str) -> Str? {
  before_any(before_any(text, dimensions) else text, keywords)
}

fn before_any(text: Str, endings: [Str]) -> Str? {
  trimmed = text.trim_end()
  ending = try endings.first_where(it => trimmed.last_bytes(it.size).equals_no_case_ascii(it))
  trimmed[..trimmed.size - ending.size]
}

// The brackets in a name such as "Polygon (2)" hold no list of points.
fn is_aside(after_bracket: Str) -> Bool {
  (inside, rest) = after_bracket.cut(')')
  rest is not none and not inside.has('(') and not inside.has(',')
}

fn without_srid(head: Str) -> Str {
  (before, some(code)) =
    (head.trim_end().strip_suffix(";") else return head).cut_last('=') else return head
  if code.to_int() is none { return head }
  before_any(before, ["SRID"]) else head
}
