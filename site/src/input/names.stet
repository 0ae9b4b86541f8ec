// Tells a district's name from its points, in a plain list.
import unicode
import ../problem { Problem }
import ./words { is_number, separators, words_of }

// Between this invisible word joiner and a last colon, a line is a name, whatever it looks like.
pub const name_mark = "\u{2060}"

pub fn is_marked(line: Str) -> Bool { marked_name(line) is not none }

fn marked_name(line: Str) -> Str? { line.strip_prefix(name_mark)?.strip_suffix(":") }

pub fn starts_with_a_name(line: Str) -> Bool { line.has(':') or looks_like_a_name(line) }

// For a line that starts with a name, this gives the name and the points that follow it.
pub fn split_off(line: Str) -> (Str, Str) {
  if marked_name(line) is some(name) { return (name, "") }
  if line.cut_last(':') is (name, some(rest)) {
    if name.split(':').any(starts_with_two_points) {
      fail Problem { message: "there are points before a name. Start each district on a new line." }
    }

    return (name.trim(), rest)
  }

  if needs_colon(line) {
    fail Problem {
      message: "“{line.first_bytes(40)}” isn't a point. A name with no letter, or with a comma, "
        + "semicolon or tab in it, needs a colon after it.",
    }
  }

  (line, "")
}

// A line such as "12" or "12, North" is taken for points, and refused. But it has no point in it,
// so it may have been meant as a name.
pub fn with_advice(problem: Problem, line: Str) -> Problem {
  if words_of(line).count(has_a_digit) >= 2 { return problem }
  Problem { message: "{problem.message} If that line is a name, it needs a colon after it." }
}

// "1st Ward" and "Ward 1" are names, but "1O.5, 40.2" and "l0.5, 40.2" are points with slips in.
fn looks_like_a_name(line: Str) -> Bool {
  found = words_of(line)
  first = found.first() else return false
  if is_number(first) { return false }
  if found.size == 1 { return true }
  last = found[found.size - 1]
  if first[0] is '0'..='9' | '-' | '.' and is_number(last) { return false }
  not (is_nearly_a_number(first) and is_nearly_a_number(last))
}

fn is_nearly_a_number(word: Str) -> Bool {
  strays = word.char_count() - word.bytes.count(byte => byte is '0'..='9' | '-' | '.')
  strays <= 1 and has_a_digit(word)
}

fn has_a_digit(word: Str) -> Bool { word.bytes.any(byte => byte.is_digit()) }

fn starts_with_two_points(text: Str) -> Bool {
  found = words_of(text)
  found.size >= 4 and found[..4].all(is_number)
}

const cell_dividers = ascii_set("\t,;")

// Without one, "-73.6.40.6" and "NaN,NaN" are more likely to be bad points than names.
fn needs_colon(name: Str) -> Bool {
  not name.chars.any(unicode.is_letter)
    or name.trim_chars(separators).find_in(cell_dividers) is not none
}
