// Places the names on a phone, and leaves out those that don't fit.
import ../geometry/ruler { Ruler }
import ../slim { Figure, tiny_pixels }
import ./circles { Circle }
import ./clearing { Clearing, PixelBox, pixel_at, share_out }
import ./font { ascent, descent, drop, half_width, line_height }
import ./scale { Scale, Spot }
import ./view_box { margin }

// A line is taken to cover this much on each side of it.
const half_stroke = 0.5

// Its spot is the middle of its baseline.
pub data Name { text: Text, spot: Spot }

// How far it reaches to the left and to the right.
pub fn Name.ends(self) -> (F64, F64) {
  half = half_width(@text)
  (@spot.x - half, @spot.x + half)
}

// The roomiest districts choose first.
pub fn names_of(figures: [Figure], labels: [Spot], circles: [Circle?], scale: Scale) -> List<Name> {
  large = figures.filter(figure => not figure.is_tiny)
  turns = List.filled_by(labels.size, at => at).sorted_by(at => -figures[at].label.room)
  wishes = turns.map(at => {
    figure = figures[at]
    spots = match circles[at] {
      some(circle) => spots_round(circle, figure, is_named_below(figure, large), scale)
      none => spots_within(labels[at], scale.pixels_in(figure.label.room))
    }

    spots.map(spot => Name { text: figure.name, spot: spot.rounded() })
  })

  clearing = clearing_for(figures, circles, scale)
  var drawn = List.filled<Name?>(labels.size, none)
  for turn, choice in share_out(wishes.map(names => names.map(name => name.box())), clearing) {
    if choice is some(at) { drawn[turns[turn]] = wishes[turn][at] }
  }

  drawn.filter_map(name => name)
}

// On the label, or else a line up or down, if that's still in the district.
fn spots_within(label: Spot, room: F64) -> List<Spot> {
  spot = label.moved(0.0, drop)
  if room < 1.5 * line_height { return [spot] }
  [spot, spot.moved(0.0, -line_height), spot.moved(0.0, line_height)]
}

// A tiny district is named above or below its circle, away from the nearest large district's name.
// The large map goes by this too.
pub fn is_named_below(figure: Figure, figures: [Figure]) -> Bool {
  nearest: read Figure? = figures.min_by(other => if other.is_tiny {
    F64.infinity()
  } else {
    Ruler {}.distance(figure.label.point, other.label.point)
  })

  nearest is some(other) and other.label.point.y > figure.label.point.y
}

// Above or below the circle, or else to one side.
fn spots_round(circle: Circle, figure: Figure, prefers_below: Bool, scale: Scale) -> List<Spot> {
  // The extra pixel keeps a name off any pixel that the circle touches.
  reach = max(circle.radius, scale.pixels_in(figure.label.room)) + half_stroke + 1.0
  (above, below) =
    (circle.middle.moved(0.0, -reach - descent), circle.middle.moved(0.0, reach + ascent))
  var spots: List<Spot> = if prefers_below { [below, above] } else { [above, below] }

  half = half_width(figure.name)
  for side in [1.0, -1.0] {
    // A crowd's names would line both sides of the map, and shrink it on a phone.
    spot = circle.middle.moved(side * (reach + half), drop)
    is_on_the_map = half - margin <= spot.x <= scale.map_width() + margin - half
    if is_on_the_map or not circle.is_in_a_crowd { spots.push(spot) }
  }

  spots
}

fn Name.box(self) -> PixelBox {
  half = half_width(@text)
  PixelBox.between(@spot.moved(-half, -ascent), @spot.moved(half, descent), 0.0)
}

// No name may cover a tiny district or its circle.
fn clearing_for(figures: [Figure], circles: [Circle?], scale: Scale) -> Clearing {
  var clearing = Clearing()
  for at, figure in figures {
    circle = circles[at] else continue
    clearing.add(PixelBox.between(circle.middle, circle.middle, circle.radius + half_stroke))
    for points in figure.rings {
      keep_clear(edit clearing, points.map(point => scale.spot_of(point)))
    }
  }

  clearing
}

// A tiny district may be a long strip. No name fits inside one, so its edges are enough to keep
// clear. They're taken in short pieces, since one that slants would clear a wide box.
fn keep_clear(edit clearing: Clearing, ring: [Spot]) {
  for at, from in ring {
    to = ring[(at + 1) % ring.size]
    pieces = pixel_at(from.distance(to) / tiny_pixels) + 1
    (across, down) = ((to.x - from.x) / F64(pieces), (to.y - from.y) / F64(pieces))
    for piece in 0..pieces {
      start = from.moved(across * F64(piece), down * F64(piece))
      clearing.add(PixelBox.between(start, start.moved(across, down), half_stroke))
    }
  }
}
