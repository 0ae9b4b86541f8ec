// A finished drawing at phone size. Its paths are in whole grid cells, and a transform scales them,
// so that they aren't rounded.
import ../geometry/point { Point }
import ../phone/font { font_size }
import ../phone/marks { Marks, line_width }
import ../slim { Slim }
import ./contents { strides_along }

pub fn drawing(slim: Slim) -> Text {
  marks = Marks.of(slim)
  (across, up, bottom) = (marks.scale.across(), marks.scale.up(), marks.scale.bottom())

  var text: Text = "<svg xmlns='http://www.w3.org/2000/svg' "
  text += "viewBox='{marks.view_box.as_attribute()}' stroke-width='{line_width}'>\n"
  text += "<g fill='#e8e2d4' fill-rule='evenodd' stroke='#444' stroke-linejoin='round' "
  text += "transform='matrix({across.to_fixed(10)} 0 0 -{up.to_fixed(10)} 0 {bottom.to_fixed(2)})'>\n"
  for at, figure in slim.figures {
    label = marks.labels[at]
    text += "<path data-name='{escaped(figure.name)}' data-label='{label.x},{label.y}' "
    text += "vector-effect='non-scaling-stroke' d='{figure.rings.map(points => path(points)).join("")}'/>\n"
  }

  text += "</g>\n<g fill='none' stroke='#444'>\n"
  for circle in marks.circles {
    text += "<circle cx='{circle.middle.x}' cy='{circle.middle.y}' r='{circle.radius}'"
    text += if circle.is_in_a_crowd { " stroke-opacity='{circle.opacity()}'/>\n" } else { "/>\n" }
  }

  text += "</g>\n<g font-family='sans-serif' font-size='{font_size}' text-anchor='middle'>\n"
  for name in marks.names {
    text += "<text x='{name.spot.x}' y='{name.spot.y}'>{escaped(name.text)}</text>\n"
  }

  text + "</g>\n</svg>"
}

fn path(points: [Point]) -> Text {
  steps = strides_along(points).map(((across, up)) => "{across} {up}")
  "M{steps[0]}l{steps[1..].join(" ").replace(" -", "-")}z"
}

// XML can't hold most control characters, so they become spaces.
fn escaped(name: Str) -> Text {
  printable = name.bytes.map(byte => max(byte, ' ')).utf8_lossy()
  printable.replace("&", "&amp;").replace("<", "&lt;").replace(">", "&gt;").replace("'", "&apos;")
}
