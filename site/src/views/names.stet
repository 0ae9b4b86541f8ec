// The large map's names, and its circles round tiny districts. The phone has the SVG's instead.
import ../slim { Figure }
import ./frame { Frame }

// With more tiny districts than this, their names would bury the map.
const most_tiny_names = 10

// `scale` is the size of the lettering, which is 1 before the map is zoomed.
pub view Names(figures: [Figure], frame: Frame, scale: F64, on.pick: Text) {
  is_crowded = figures.count(figure => figure.is_tiny) > most_tiny_names

  for figure in figures key figure.name {
    (x, y) = (frame.x(figure.label.point), frame.y(figure.label.point))
    room = figure.label.room * frame.up
    if figure.is_tiny {
      // The table of districts does the same job from the keyboard.
      <circle
        class="locator"
        class.faint={is_crowded}
        role="presentation"
        cx={x}
        cy={y}
        r={if is_crowded { max(room * 0.7, 2.0 * scale) } else { room + 8.0 * scale }}
        on.click={on.pick(figure.name)}
      />
    }
    if figure.is_tiny and not is_crowded {
      direction = if figure.is_named_below(figures) { 1.0 } else { -1.0 }
      <text class="name tiny" x={x} y={y + direction * (room + 20.0 * scale)}>{figure.name}</text>
    } else if room > 2.5 * scale * F64(max(figure.name.char_count(), 6)) {
      <text class="name" x={x} y={y}>{figure.name}</text>
    }
  }
}
