import ../crowds { county_of_precincts, grid_of_precincts }
import ../pipeline { Options, Traced }
import ../slim { usual_step }
import ./readers { circles_drawn, names_drawn, read_svg }

fn drawing_of(text: Str) -> Text {
  traced = Traced.of(text, Options {})
  drawing(Slim.at(traced.plan(), traced.grid, usual_step))
}

// In Arial, "Precinct 1" is just over 40 pixels wide and 7 high.
const least_width = 40.0
const least_height = 7.0

test "a block of tiny precincts is circled, and isn't buried under names" {
  svg = drawing_of(county_of_precincts())
  expect read_svg(svg).size == 101 and names_drawn(svg).any(it => it.0 == "County")
  for (_, (x, y)) in names_drawn(svg) {
    expect (x - 180.0).abs() > 30.0 + least_width / 2.0 or y < 90.0 or y > 150.0 + least_height
  }

  // Each circle is within its own precinct, which is 6 pixels wide.
  expect circles_drawn(svg).size == 100 and circles_drawn(svg).all(it => it.1 < 3.0)
}

test "names that are wider than their districts don't overprint" {
  spots = names_drawn(drawing_of(grid_of_precincts())).map(it => it.1)
  for at, (x, y) in spots {
    for other in spots[..at] {
      expect (x - other.0).abs() > least_width or (y - other.1).abs() > least_height
    }
  }

  expect spots.size >= 12 * 4
}
