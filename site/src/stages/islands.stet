// Drops the specks: islands that are under a given size.
import json { Json }
import ../geometry/point { Point }
import ../geometry/ring { doubled_area }
import ../input/grid { Grid }
import ../map/atlas { Atlas }
import ../map/border { Border, walk }
import ../map/parts { Part }

// The sizes on offer, in square pixels on a phone.
pub table Cutoff | label: Str | square_pixels: F64 {
  keep_all | "Keep all" | 0.0
  one | "1 square pixel on a phone" | 1.0
  four | "4 square pixels on a phone" | 4.0
  sixteen | "16 square pixels on a phone" | 16.0
  sixty_four | "64 square pixels on a phone" | 64.0
}

Cutoff is Json

// Twice the area, in cells. An island's is a whole number, so this is rounded to one too. Otherwise
// the slightest error in a latitude's cosine could drop an island of exactly this size.
pub fn Cutoff.doubled_area(self, grid: Grid) -> Int {
  if self is :keep_all { return 0 }
  cells = @square_pixels * grid.phone_pixel() * grid.phone_pixel() / grid.ruler().cell_width
  (2.0 * cells).round().to_int() else panic("a pixel is finite")
}

// `spared` names the districts that have nothing but specks, and so keep their largest.
pub data Dropped { count: Int = 0, spared: List<Text> = [] }

// `ground` is twice the piece's area, without its lakes.
data Piece { district: Size, borders: List<Size>, points: List<Point>, ground: i128 }

// `least` is twice the area of the smallest island that stays.
pub fn drop_islands(atlas: Atlas, least: Int) -> (Atlas, Dropped) {
  if least <= 0 { return (atlas, Dropped {}) }

  pieces = pieces_of(atlas)
  is_speck = find_specks(pieces, least)
  mainstays = find_mainstays(pieces, is_speck)
  var gone = Set<Size>(), dropped = Dropped {}
  for at, piece in pieces {
    if not is_speck[at] { continue }
    if mainstays[piece.district] == at {
      dropped.spared.push(atlas.districts[piece.district].name)
    } else {
      for border in piece.borders { gone.add(border) }
      dropped.count += 1
    }
  }

  // With nothing to drop, there's no need to check the same map again.
  if gone.is_empty() { return (atlas, dropped) }

  var kept = List<Border>()
  for number, line in atlas.borders {
    if not gone.has(number) { kept.push(line) }
  }

  (Atlas(kept, atlas.names()), dropped)
}

fn pieces_of(atlas: Atlas) -> List<Piece> {
  var pieces = List<Piece>()
  for number, district in atlas.districts {
    for part in district.in_pieces(district.rings) {
      pieces.push(Piece.of(atlas.borders, number, part))
    }
  }

  pieces
}

fn Piece.of(borders: [Border], district: Size, part: Part) -> Piece {
  rings = part.map(sides => walk(borders, sides))
  Piece {
    district,
    borders: part.flat_map(sides => sides.map(side => side.border)),
    points: rings.flat_map(points => points),
    ground: rings.sum(points => doubled_area(points)),
  }
}

// In an atlas, two pieces can only touch at a point that both have.
fn find_specks(pieces: [Piece], least: Int) -> List<Bool> {
  var seen = Set<Int>(), shared = Set<Int>()
  for piece in pieces {
    for point in piece.points {
      if seen.has(point.id()) { shared.add(point.id()) }
    }

    // These are added afterward, since a piece may touch itself, as where a lake meets its coast.
    for point in piece.points { seen.add(point.id()) }
  }

  pieces.map(piece => piece.ground < least and not piece.points.any(it => shared.has(it.id())))
}

// A piece for each district to keep, whatever else goes. It's the first that isn't a speck, or else
// the largest.
fn find_mainstays(pieces: [Piece], is_speck: [Bool]) -> Map<Size, Size> {
  var mainstays = Map<Size, Size>()
  for at, piece in pieces {
    best = mainstays.get(piece.district) else at
    is_better = is_speck[best] and (not is_speck[at] or piece.ground > pieces[best].ground)
    mainstays[piece.district] = if is_better { at } else { best }
  }

  mainstays
}
