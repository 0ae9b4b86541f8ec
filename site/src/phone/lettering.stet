// The names and circles of the map at phone size. The phone and the SVG both draw just these, in
// pixels from the map's top left corner.
import ../slim { Figure, Slim, tiny_pixels }
import ./clearing { Clearing, Patch, share_out }
import ./scale { Scale, Spot }

pub const font_size = 9.0
pub const line_width = 0.6

// How far letters reach above and below their baseline, and where a line's middle is.
const ascent = 8.5
const descent = 2.5
const drop = 3.0
const line_height = 13.0

const margin = 8.0
const headroom = 20.0  // This leaves space for the name of a tiny district at the top or bottom.
const half_stroke = 0.5

// Full circles make a blot if each crosses more than a couple of others.
const full_radius = 7.0
const least_radius = 2.0
const most_crossed = 2

// Its spot is the middle of its baseline.
pub data Name { text: Text, spot: Spot }

pub data Circle { middle: Spot, radius: F64, is_in_a_crowd: Bool }

pub fn Circle.opacity(self) -> F64 {
  if @is_in_a_crowd { 0.35 } else { 1.0 }
}

// The part of the plane that the drawing shows.
pub data View { left: F64, top: F64, width: F64, height: F64 }

pub fn View.as_view_box(self) -> Text { "{@left} {@top} {@width} {@height}" }

pub data Lettering {
  scale: Scale,
  // Each district's label position, whether or not its name is drawn.
  labels: List<Spot>,
  names: List<Name>,
  circles: List<Circle>,
  view: View,
}

pub fn Lettering.left_out(self) -> Int { @labels.size - @names.size }

pub fn Lettering.of(slim: Slim) -> Lettering {
  scale = Scale.of(slim.grid)
  labels = slim.figures.map(figure => scale.spot_of(figure.label.point).rounded())
  circles = circles_of(slim.figures, labels, scale)
  var clearing = Clearing()
  for at, figure in slim.figures {
    circle = circles[at] else continue
    clearing.add(patch_between(circle.middle, circle.middle, circle.radius + half_stroke))
    for points in figure.rings {
      keep_clear(edit clearing, points.map(point => scale.spot_of(point)))
    }
  }

  names = names_of(slim.figures, labels, circles, clearing, scale)
  Lettering {
    scale,
    view: view_of(scale, names),
    labels,
    names,
    circles: circles.filter_map(it => it),
  }
}

fn pixel_at(length: F64) -> Int {
  length.floor().to_int() else panic("a drawing has a finite size")
}

fn patch_between(one: Spot, other: Spot, rim: F64) -> Patch {
  Patch {
    left: pixel_at(min(one.x, other.x) - rim),
    top: pixel_at(min(one.y, other.y) - rim),
    right: pixel_at(max(one.x, other.x) + rim),
    bottom: pixel_at(max(one.y, other.y) + rim),
  }
}

// Each tiny district has a circle. In a crowd, that's a small, faint one.
fn circles_of(figures: [Figure], labels: [Spot], scale: Scale) -> List<Circle?> {
  var cells = Map<(Int, Int), List<Spot>>()
  for at, figure in figures {
    if figure.is_tiny {
      cells.get_or_insert(cell_of(labels[at]), []).push(labels[at])
    }
  }

  List.filled_by(labels.size, at => {
    (figure, middle) = (figures[at], labels[at])
    if not figure.is_tiny { return none }
    if not is_in_a_crowd(middle, cells) {
      return Circle { middle, radius: full_radius, is_in_a_crowd: false }
    }

    radius = max(0.7 * scale.pixels_in(figure.label.room), least_radius).round_to(1)
    Circle { middle, radius, is_in_a_crowd: true }
  })
}

fn cell_of(spot: Spot) -> (Int, Int) {
  (pixel_at(spot.x / (2.0 * full_radius)), pixel_at(spot.y / (2.0 * full_radius)))
}

fn is_in_a_crowd(middle: Spot, cells: Map<(Int, Int), List<Spot>>) -> Bool {
  (column, row) = cell_of(middle)
  var crossed = -1  // The search finds its own circle too.
  for next in 0..9 {
    for other in cells.get((column + next % 3 - 1, row + next / 3 - 1)) else continue {
      if middle.distance(other) < 2.0 * full_radius { crossed += 1 }
      if crossed > most_crossed { return true }
    }
  }

  false
}

// A tiny district may be a long strip. No name fits inside one, so its edges are enough to keep
// clear. They're taken in short pieces, since one that slants would clear a wide patch.
fn keep_clear(edit clearing: Clearing, ring: [Spot]) {
  for at, from in ring {
    to = ring[(at + 1) % ring.size]
    pieces = pixel_at(from.distance(to) / tiny_pixels) + 1
    (across, down) = ((to.x - from.x) / F64(pieces), (to.y - from.y) / F64(pieces))
    for piece in 0..pieces {
      start = from.moved(across * F64(piece), down * F64(piece))
      clearing.add(patch_between(start, start.moved(across, down), half_stroke))
    }
  }
}

// The roomiest districts choose first.
fn names_of(
  figures: [Figure],
  labels: [Spot],
  circles: [Circle?],
  clearing: Clearing,
  scale: Scale,
) -> List<Name> {
  large = figures.filter(figure => not figure.is_tiny)
  turns = List.filled_by(labels.size, at => at).sorted_by(at => -figures[at].label.room)
  wishes = turns.map(at => {
    figure = figures[at]
    spots = match circles[at] {
      some(circle) => spots_round(circle, figure, figure.is_named_below(large), scale)
      none => spots_within(labels[at], scale.pixels_in(figure.label.room))
    }

    spots.map(spot => Name { text: figure.name, spot: spot.rounded() })
  })

  var drawn = List.filled<Name?>(labels.size, none)
  for turn, choice in share_out(wishes.map(names => names.map(name => name.patch())), clearing) {
    if choice is some(at) { drawn[turns[turn]] = wishes[turn][at] }
  }

  drawn.filter_map(name => name)
}

// On the label, or else a line up or down, if that's still in the district.
fn spots_within(label: Spot, room: F64) -> List<Spot> {
  spot = label.moved(0.0, drop)
  if room < 1.5 * line_height { return [spot] }
  [spot, spot.moved(0.0, -line_height), spot.moved(0.0, line_height)]
}

// Above or below the circle, or else to one side.
fn spots_round(circle: Circle, figure: Figure, prefers_below: Bool, scale: Scale) -> List<Spot> {
  // The extra pixel keeps a name off any pixel that the circle touches.
  reach = max(circle.radius, scale.pixels_in(figure.label.room)) + half_stroke + 1.0
  (above, below) =
    (circle.middle.moved(0.0, -reach - descent), circle.middle.moved(0.0, reach + ascent))
  var spots: List<Spot> = if prefers_below { [below, above] } else { [above, below] }

  half = half_width(figure.name)
  for side in [1.0, -1.0] {
    // A crowd's names would line both sides of the map, and shrink it on a phone.
    spot = circle.middle.moved(side * (reach + half), drop)
    is_on_the_map = half - margin <= spot.x <= scale.map_width() + margin - half
    if is_on_the_map or not circle.is_in_a_crowd { spots.push(spot) }
  }

  spots
}

fn Name.patch(self) -> Patch {
  half = half_width(@text)
  patch_between(@spot.moved(-half, -ascent), @spot.moved(half, descent), 0.0)
}

// The reader's font isn't known, so this allows for a wide one. No name is narrower than a tiny
// district, so none fits inside one.
fn half_width(name: Str) -> F64 {
  (max(font_size * name.chars.map(ems_of).sum(), tiny_pixels) / 2.0).ceil()
}

// These are DejaVu Sans's widths, rounded up, for all but rare letters. Arial's are narrower.
fn ems_of(letter: Char) -> F64 {
  match letter {
    ' ' | 'i' | 'j' | 'l' | 'I' | '.' | ',' | ':' | ';' | '\'' | '|' => 0.34
    'f' | 'r' | 't' | '(' | ')' | '[' | ']' | '-' | '/' | '!' => 0.42
    'm' | 'w' | 'æ' | 'œ' | 'ω' | 'ж' | 'ф' | 'ш' | 'щ' | 'ы' | 'ю' | 'љ' | 'њ' => 1.03
    'M' | 'W' => 1.0
    'a'..='z' | '0'..='9' => 0.64
    'A'..='Z' => 0.79
    ' '..='~' => 1.02
    'ß'..='ÿ' | 'ά'..='ψ' | 'а'..='џ' => 0.76
    // These are the other small alphabets, and then Chinese, Japanese and Korean.
    '\u{0}'..='\u{7ff}' | '\u{2e80}'..='\u{d7ff}' => 1.1
    else => 1.35
  }
}

// The drawing is widened for any name that would run off its side.
fn view_of(scale: Scale, names: [Name]) -> View {
  var west = -margin, east = scale.map_width() + margin
  for name in names {
    half = half_width(name.text)
    (west, east) = (min(west, (name.spot.x - half).floor()), max(east, (name.spot.x + half).ceil()))
  }

  height = scale.map_height() + 2.0 * headroom
  View { left: west, top: -headroom, width: (east - west).round(), height: height.round() }
}
