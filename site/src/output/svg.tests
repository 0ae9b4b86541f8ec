import ../test_support/crowds { county_of_precincts, grid_of_precincts }
import ../test_support/pastes { slim_of }
import ../test_support/readers { circles_drawn, names_drawn, read_svg }

// In Arial, "Precinct 1" is just over 40 pixels wide and 7 high.
const least_width = 40.0
const least_height = 7.0

test "a block of tiny precincts is circled, and isn't buried under names" {
  svg = drawing(slim_of(county_of_precincts()))
  expect read_svg(svg).size == 101 and names_drawn(svg).any(it => it.0 == "County")
  for (_, (x, y)) in names_drawn(svg) {
    expect (x - 180.0).abs() > 30.0 + least_width / 2.0 or y < 90.0 or y > 150.0 + least_height
  }

  // Each circle is within its own precinct, which is 6 pixels wide.
  expect circles_drawn(svg).size == 100 and circles_drawn(svg).all(it => it.1 < 3.0)
}

test "names that are wider than their districts don't overprint" {
  spots = names_drawn(drawing(slim_of(grid_of_precincts()))).map(it => it.1)
  for at, (x, y) in spots {
    for other in spots[..at] {
      expect (x - other.0).abs() > least_width or (y - other.1).abs() > least_height
    }
  }

  expect spots.size >= 12 * 4
}

type Place = Int where 10 <= it <= 350

test "no name lies across a thin strip, whichever way it slants" (start: Place, end: Place) {
  strip = "Strip: {start},10 {start + 4},10 {end + 4},350 {end},350"
  svg = drawing(slim_of("A county with a rather long name: 0,0 360,0 360,360 0,360\n{strip}"))
  expect circles_drawn(svg).size == 1 and names_drawn(svg).size >= 1
  for (name, (x, y)) in names_drawn(svg) {
    half = if name == "Strip" { 9.0 } else { 65.0 }
    for step in 0..=340 {
      middle = (F64(start) + 2.0 + F64((end - start) * step) / 340.0, 350.0 - F64(step))
      expect (middle.0 - x).abs() > half or not (y - least_height < middle.1 < y)
    }
  }
}

test "a name steps aside for a larger district's, and is left out only if it can't" {
  (west, east) = ("The western district, which is wide", "The eastern district, which is not")
  far = "Far: 0,0 60,0 0,60"
  tall =
    drawing(slim_of("{east}: 300,0 360,0 360,60 300,60\n{west}: 230,0 300,0 300,60 230,60\n{far}"))
  expect names_drawn(tall).map(it => it.0) == [east, west, "Far"]
  low = drawing(
    slim_of("{east}: 340,0 360,0 360,20 340,20\n{west}: 310,0 340,0 340,30 310,30\n{far}")
  )
  expect names_drawn(low).map(it => it.0) == [west, "Far"]
  expect read_svg(low).map(it => it.name) == [east, west, "Far"]
}
