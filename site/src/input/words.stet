// Cuts a line into words, and reads those as points. Plain lists and WKT share this.
import ../problem { Problem }
import ./shape { Position, read_coordinate }

pub const separators = ascii_set(" \t,;()[]")

pub fn words_of(line: Str) -> List<Str> {
  var words = List<Str>(), start = line.bytes.skip(0, separators)
  while start < line.size {
    end = start + line.bytes[start..].find_in_or_end(separators)
    words.push(line[start..end])
    start = line.bytes.skip(end, separators)
  }

  words
}

pub fn is_number(word: Str) -> Bool { word.to_float() is not none }

// How many numbers each point has. KML and some WKT add a height, and WKT may add a measure too.
pub fn point_size(points: [Str], longer_sizes: [Size]) -> Size {
  sizes = points.map(point => words_of(point).size).filter(size => size > 0)
  if sizes.has(2) and sizes.has(3) and sizes.all(size => size is 2 | 3) {
    fail Problem { message: "some points have a height, and some don't." }
  }

  longer_sizes.first_where(longer => sizes.all(size => size == longer)) else 2
}

// Each point is `size` numbers, of which the first two are kept.
pub fn positions_in(line: Str, size: Size) -> List<Position> {
  numbers = words_of(line).map(word => {
    read_coordinate(word)
      else fail Problem { message: "“{word.first_bytes(40)}” isn't a coordinate." }
  })

  if size == 2 and numbers.size % 2 == 1 {
    fail Problem { message: "each point needs two numbers, and one is left over." }
  }

  numbers.chunks(size).map(pair => Position { x: pair[0], y: pair[1] })
}
