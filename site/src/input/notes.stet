// A note is a line that's skipped. But it may have been meant as a name, such as "# 2 Ward", so
// it's refused if it holds a WKT shape, or lies between two points of one district.
import ../problem { Problem }
import ./line { Line }
import ./shape_list { ShapeList }
import ./wkt
import ./words { is_number, words_of }

pub fn is_note(line: Str) -> Bool { line == "#" or line.starts_with("# ") }

pub fn check_holds_no_shape(note: Str) {
  start = wkt.find_start(note) else return

  // A note may only speak of a shape, as "# One polygon (north, south)" does.
  found = words_of(start.body)
  goes_on_below = not start.body.has(')') and found.all(is_number)
  if goes_on_below or found.count(is_number) >= 4 { fail misplaced("holds a WKT shape") }
}

// This can be told only once the whole paste has been read.
pub fn check_outside_districts(notes: [Line], found: ShapeList) {
  note = notes.first_where(it => found.surrounds(it.number)) else return
  fail note.blamed_for(misplaced("is between two points of one district"))
}

fn misplaced(fault: Str) -> Problem {
  Problem {
    message: "that note {fault}. If it names a district, take off the “#” and put a colon after "
      + "the name. Otherwise, remove it.",
  }
}
