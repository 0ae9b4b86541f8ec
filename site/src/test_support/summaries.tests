// Puts a traced map in words, for a test to compare.
import ../geometry/point { Point }
import ../pipeline { Traced }

// The points in the units that were pasted.
pub fn written_out(traced: Traced, points: [Point]) -> Text {
  points.map(point => "{traced.grid.written(point).0},{traced.grid.written(point).1}").join(" ")
}

// Each district's name, and how many rings each of its pieces has.
pub fn pieces(traced: Traced) -> List<Text> {
  traced.atlas.districts.map(it => "{it.name}: {it.ring_counts.map(count => "{count}").join("+")}")
}

// Who is beside each shared border, and where it ends.
pub fn shared_borders(traced: Traced) -> List<Text> {
  names = traced.atlas.names()
  traced.atlas.borders
    .filter_map(line => {
      pair = [names[try line.left], names[try line.right]].sorted().join("|")
      "{pair} {written_out(traced, [line.start(), line.end()].sorted_by(end => end.id()))}"
    })
    .sorted()
}
