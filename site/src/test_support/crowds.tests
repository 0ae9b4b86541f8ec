// Maps that are crowded with names, or with tiny districts.

pub fn square(name: Str, x: Int, y: Int, side: Int) -> Text {
  "{name}: {x},{y} {x + side},{y} {x + side},{y + side} {x},{y + side}"
}

// A block of `count` by `count` precincts, whose least corner is at `left`, `bottom`.
fn block(count: Int, side: Int, left: Int, bottom: Int) -> Text {
  lines = List.filled_by(count * count, at => {
    square("Precinct {at + 1}", left + at % count * side, bottom + at / count * side, side)
  })

  lines.join("\n")
}

// A unit of each of these maps is a pixel on a phone.
pub fn county_with(districts: [Text]) -> Text {
  "County: 0,0 360,0 360,240 0,240\n{districts.join("\n")}"
}

pub fn county_of_precincts() -> Text { county_with([block(10, 6, 150, 90)]) }
pub fn grid_of_precincts() -> Text { block(12, 30, 0, 0) }
