// A made-up county to try the page on. It's a rough sketch, crumpled until it's as detailed as a
// survey. Each district gets its own slightly wrong copy of its borders, as if traced separately.
import random
import extra/perlin { Noise }
import ./lists
import ./shape { Position }

pub const title = "Heron County, a made-up sample"

const sketch: Str = embed "sample.txt"
const point_spacing = 0.1
const wrinkle_sizes = [16.0, 8.0, 4.0, 2.0, 1.0, 0.5]
const tracing_error = 0.00006

pub fn text() -> Text {
  var dice = random.new(7), written = ""
  for shape in lists.read(sketch) catch _ { panic("the sketch can be read") } {
    written.add("{shape.name}\n")
    for corners in shape.rings {
      for position in subdivided(corners).map(crumpled) {
        longitude = -124.4 + position.x * 0.0112 + dice.float() * tracing_error
        latitude = 44.0 + position.y * 0.008 + dice.float() * tracing_error
        written.add("{longitude.to_fixed(6)}, {latitude.to_fixed(6)}\n")
      }

      written.add("\n")
    }
  }

  written
}

fn subdivided(corners: [Position]) -> List<Position> {
  var positions = List<Position>()
  for at, from in corners {
    to = corners[(at + 1) % corners.size]
    count = ((to.x - from.x).hypot(to.y - from.y) / point_spacing).to_int_clamped(1, 1000)
    for step in 0..count {
      share = F64(step) / F64(count)
      positions.push(Position {
        x: from.x + (to.x - from.x) * share,
        y: from.y + (to.y - from.y) * share,
      })
    }
  }

  positions
}

// Each wrinkle is too gentle to fold the plane over, so borders that didn't cross still don't.
fn crumpled(position: Position) -> Position {
  var x = position.x, y = position.y
  for size in wrinkle_sizes {
    x += 0.1 * size * Noise { grid_spacing: size, seed: 1 }.sample(x, y)
    y += 0.1 * size * Noise { grid_spacing: size, seed: 2 }.sample(x, y)
  }

  Position { x, y }
}
