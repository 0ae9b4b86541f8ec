// The circles that mark tiny districts on a phone.
import ../slim { Figure }
import ./clearing { pixel_at }
import ./scale { Scale, Spot }

// Full circles make a blot if each crosses more than a couple of others. That's a crowd.
const full_radius = 7.0
const most_crossed = 2

// In a crowd, a circle is faint, and stays inside its own district unless it would be too small to
// see.
const share_of_room = 0.7
const least_radius = 2.0
const faint_opacity = 0.35

pub data Circle { middle: Spot, radius: F64, is_in_a_crowd: Bool }

pub fn Circle.opacity(self) -> F64 {
  if @is_in_a_crowd { faint_opacity } else { 1.0 }
}

// Each district has a circle round its label if it's tiny, and otherwise none.
pub fn circles_of(figures: [Figure], labels: [Spot], scale: Scale) -> List<Circle?> {
  var cells = Map<(Int, Int), List<Spot>>()
  for at, figure in figures {
    if figure.is_tiny {
      cells.get_or_insert(cell_of(labels[at]), []).push(labels[at])
    }
  }

  List.filled_by(labels.size, at => {
    (figure, middle) = (figures[at], labels[at])
    if not figure.is_tiny { return none }
    if not is_in_a_crowd(middle, cells) {
      return Circle { middle, radius: full_radius, is_in_a_crowd: false }
    }

    radius = max(share_of_room * scale.pixels_in(figure.label.room), least_radius).round_to(1)
    Circle { middle, radius, is_in_a_crowd: true }
  })
}

fn cell_of(spot: Spot) -> (Int, Int) {
  (pixel_at(spot.x / (2.0 * full_radius)), pixel_at(spot.y / (2.0 * full_radius)))
}

fn is_in_a_crowd(middle: Spot, cells: Map<(Int, Int), List<Spot>>) -> Bool {
  (column, row) = cell_of(middle)
  var crossed = -1  // The search finds its own circle too.
  for next in 0..9 {
    for other in cells.get((column + next % 3 - 1, row + next / 3 - 1)) else continue {
      if middle.distance(other) < 2.0 * full_radius { crossed += 1 }
      if crossed > most_crossed { return true }
    }
  }

  false
}
