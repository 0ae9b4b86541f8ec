// The large map's names, and its circles round tiny districts. These follow the zoom and may
// overlap, so they have rules of their own. The phone's and the SVG's are in phone/.
import ../phone/lettering { is_named_below }
import ../slim { Figure }
import ./frame { Frame }

// With more tiny districts than this on the whole map, their names and circles would bury it.
const most_tiny_names = 10

// The lengths here are in the drawing's units, before the map is zoomed.

// A circle stands this far off its district, and the middle of its name this far, clear of both.
const circle_gap = 8.0
const name_gap = 20.0

// A faint circle stays inside its own district, unless it would be too small to see.
const share_of_room = 0.7
const least_radius = 2.0

// A name may run some way over its borders, so a letter asks for less room than half its width. A
// short name asks for as much as a longer one, since it's just as tall.
const room_per_letter = 2.5
const fewest_letters = 6

// `scale` is the size of the lettering, which is 1 before the map is zoomed.
pub view Names(figures: [Figure], frame: Frame, scale: F64, on.pick: Text) {
  has_many_tiny = figures.count(figure => figure.is_tiny) > most_tiny_names

  for figure in figures key figure.name {
    (x, y) = (frame.x(figure.label.point), frame.y(figure.label.point))
    room = figure.label.room * frame.up
    if figure.is_tiny {
      // The table of districts does the same job from the keyboard.
      <circle
        class="locator"
        class.faint={has_many_tiny}
        role="presentation"
        cx={x}
        cy={y}
        r={if has_many_tiny { faint_radius(room, scale) } else { room + circle_gap * scale }}
        on.click={on.pick(figure.name)}
      />
    }
    if figure.is_tiny and not has_many_tiny {
      direction = if is_named_below(figure, figures) { 1.0 } else { -1.0 }
      <text class="name tiny" x={x} y={y + direction * (room + name_gap * scale)}>
        {figure.name}
      </text>
    } else if room > room_needed(figure.name, scale) {
      <text class="name" x={x} y={y}>{figure.name}</text>
    }
  }
}

fn faint_radius(room: F64, scale: F64) -> F64 { max(room * share_of_room, least_radius * scale) }

fn room_needed(name: Str, scale: F64) -> F64 {
  room_per_letter * scale * F64(max(name.char_count(), fewest_letters))
}
