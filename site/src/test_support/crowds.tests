// Maps that have no room for all their names.

// A block of `count` by `count` precincts, whose least corner is at `left`, `bottom`.
fn block(count: Int, side: Int, left: Int, bottom: Int) -> Text {
  lines = List.filled_by(count * count, at => {
    (x, y) = (left + at % count * side, bottom + at / count * side)
    "Precinct {at + 1}: {x},{y} {x + side},{y} {x + side},{y + side} {x},{y + side}"
  })

  lines.join("\n")
}

// A unit of either map is a pixel on a phone.
pub fn county_of_precincts() -> Text { "County: 0,0 360,0 360,240 0,240\n{block(10, 6, 150, 90)}" }
pub fn grid_of_precincts() -> Text { block(12, 30, 0, 0) }
