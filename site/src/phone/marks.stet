// The names, circles and frame of the map at phone size. The phone and the SVG both draw just
// these.
import ../slim { Slim }
import ./circles { Circle, circles_of }
import ./lettering { Name, names_of }
import ./scale { Scale, Spot }
import ./view_box { ViewBox }

pub const line_width = 0.6

pub data Marks {
  scale: Scale,
  view_box: ViewBox,
  // Each district's label position, whether or not its name is drawn.
  labels: List<Spot>,
  names: List<Name>,
  circles: List<Circle>,
}

pub fn Marks.of(slim: Slim) -> Marks {
  scale = Scale.of(slim.grid)
  labels = slim.figures.map(figure => scale.spot_of(figure.label.point).rounded())
  circles = circles_of(slim.figures, labels, scale)
  names = names_of(slim.figures, labels, circles, scale)
  Marks {
    scale,
    view_box: ViewBox.holding(scale, names.map(name => name.ends())),
    labels,
    names,
    circles: circles.filter_map(it => it),
  }
}

pub fn Marks.names_left_out(self) -> Int { @labels.size - @names.size }
