// A district as it was pasted, in whatever units it came in.

pub data Position { x: F64, y: F64 }

// A ring doesn't repeat its first position at its end. Rings may run either way round, and one
// that's inside another is a hole in it.
pub data Shape { name: Text, rings: List<List<Position>> = [] }

pub fn Shape.point_count(self) -> Int { @rings.sum(ring => ring.size) }

// Reads a number that could be a coordinate, which rules out "NaN" and "1e999".
pub fn read_coordinate(word: Str) -> F64? {
  number = try word.to_float()
  if number.abs() < 1e12 { number } else { none }
}
