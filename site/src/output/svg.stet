// A finished drawing at phone size. Its paths are in whole grid cells, and a transform scales them,
// so that they aren't rounded.
import ../geometry/point { Point }
import ../slim { Slim }
import ./contents { strides_along }

const margin = 8.0
const headroom = 20.0     // This leaves space for the name of a tiny district at the top or bottom.
const letter_width = 6.5  // That's a capital's. Small letters are narrower.

pub fn drawing(slim: Slim) -> Text {
  up = 1.0 / slim.grid.phone_pixel()
  across = up * slim.grid.ruler().cell_width
  (width, height) = (F64(slim.grid.width) * across, F64(slim.grid.height) * up)

  // The drawing is widened for any name that would run off its side.
  var west = -margin, east = width + margin
  for figure in slim.figures {
    (middle, half) = (F64(figure.label.point.x) * across, width_of(figure.name) / 2.0)
    (west, east) = (min(west, (middle - half).floor()), max(east, (middle + half).ceil()))
  }

  var text: Text = "<svg xmlns='http://www.w3.org/2000/svg' viewBox='"
  text += [west, -headroom, east - west, height + 2.0 * headroom]
    .map(it => it.to_fixed(0))
    .join(" ")
  text += "'>\n<g fill='#e8e2d4' fill-rule='evenodd' stroke='#444' stroke-linejoin='round' "
  text += "transform='matrix({across.to_fixed(10)} 0 0 -{up.to_fixed(10)} 0 {height.to_fixed(2)})'>\n"
  for figure in slim.figures {
    text += "<path data-name='{escaped(figure.name)}' vector-effect='non-scaling-stroke' "
    text += "d='{figure.rings.map(points => path(points)).join("")}'/>\n"
  }

  text += "</g>\n<g font-family='sans-serif' font-size='9' text-anchor='middle'>\n"
  for figure in slim.figures {
    (x, y) =
      ((F64(figure.label.point.x) * across).to_fixed(1), height - F64(figure.label.point.y) * up)
    if figure.is_tiny {
      text += "<circle cx='{x}' cy='{y.to_fixed(1)}' r='7' fill='none' stroke='#444'/>"
    }

    baseline = y
      + if not figure.is_tiny {
        3.0
      } else if figure.is_named_below(slim.figures) {
        16.0
      } else {
        -10.0
      }

    text += "<text x='{x}' y='{baseline.to_fixed(1)}'>{escaped(figure.name)}</text>\n"
  }

  text + "</g>\n</svg>"
}

// A letter that takes several bytes may be a wide one, so it counts for more.
fn width_of(name: Str) -> F64 { letter_width * F64(name.char_count() + name.size) / 2.0 }

fn path(points: [Point]) -> Text {
  steps = strides_along(points).map(((across, up)) => "{across} {up}")
  "M{steps[0]}l{steps[1..].join(" ").replace(" -", "-")}z"
}

// XML can't hold most control characters, so they become spaces.
fn escaped(name: Str) -> Text {
  printable = name.bytes.map(byte => max(byte, ' ')).utf8_lossy()
  printable.replace("&", "&amp;").replace("<", "&lt;").replace(">", "&gt;").replace("'", "&apos;")
}
