// Drops the specks: islands that are under a given size.
import json { Json }
import ../geometry/point { Point }
import ../geometry/ring { doubled_area }
import ../input/grid { Grid }
import ../map/atlas { Atlas, ground_of }
import ../map/border { Border, path_along, walk }
import ../map/parts { Part }

// The sizes on offer, in square pixels on a phone.
pub table Cutoff | label: Str                    | square_pixels: F64 {
  keep_all       | "Keep all"                    | 0.0
  one            | "1 square pixel on a phone"   | 1.0
  four           | "4 square pixels on a phone"  | 4.0
  sixteen        | "16 square pixels on a phone" | 16.0
  sixty_four     | "64 square pixels on a phone" | 64.0
}

Cutoff is Json

// Twice the area, in cells. An island's is a whole number, so this is rounded to one too. Otherwise
// the slightest error in a latitude's cosine could drop an island of exactly this size.
pub fn Cutoff.doubled_area(self, grid: Grid) -> Int {
  if self is :keep_all { return 0 }
  cells = @square_pixels * grid.phone_pixel() * grid.phone_pixel() / grid.ruler().cell_width
  (2.0 * cells).round().to_int() else panic("a pixel is finite")
}

// `spared` names the districts that have nothing but specks, and so keep their largest.
pub data Dropped { count: Int = 0, spared: List<Text> = [] }

// `ground` is twice the piece's area, without its lakes.
data Piece { district: Size, borders: List<Size>, points: List<Point>, ground: i128 }

// `least` is twice the area of the smallest island that stays.
pub fn drop_islands(atlas: Atlas, least: Int) -> (Atlas, Dropped) {
  claim if succeeds { is_left_of(result.0, atlas, least) }
  claim if least <= 0 { succeeds and identical(result, (atlas, Dropped {})) }

  // Every speck goes that its district can do without, and is counted.
  claim if succeeds and least > 0 {
    every line in result.0.borders {
      any number, own in atlas.borders {
        own == line and not is_dropped(pieces_of(atlas), number, least)
      }
    }
  }

  claim if succeeds and least > 0 {
    pieces = pieces_of(atlas)
    result.1.count == range_list(0, pieces.size).count(at => goes(pieces, at, least))
  }

  if least <= 0 { return (atlas, Dropped {}) }

  pieces = pieces_of(atlas)
  (gone, count, spared) = sift(pieces, least)
  dropped = Dropped { count, spared: spared.map(district => atlas.districts[district].name) }

  // With nothing to drop, there's no need to check the same map again.
  if gone.is_empty() { return (atlas, dropped) }
  (Atlas(all_but(atlas.borders, gone), atlas.names()), dropped)
}

// Every district is still there, and so is every border, point for point, but for those of specks.
pub spec fn is_left_of(left: Atlas, whole: Atlas, least: Int) -> Bool {
  left.names() == whole.names()
    and (every line in left.borders { whole.borders.has(line) })
    and every number, line in whole.borders {
      left.borders.has(line) or is_dropped(pieces_of(whole), number, least)
    }
}

spec fn is_dropped(pieces: [Piece], border: Size, least: Int) -> Bool {
  any at, piece in pieces { piece.borders.has(border) and goes(pieces, at, least) }
}

// It's a speck, and its district has a piece with a better right to stay.
spec fn goes(pieces: [Piece], at: Int, least: Int) -> Bool {
  require 0 <= at < pieces.size

  is_speck_among(pieces, at, least) and any place, other in pieces {
    other.district == pieces[at].district
      and (not is_speck_among(pieces, place, least) or is_larger(pieces, place, at))
  }
}

spec fn is_speck_among(pieces: [Piece], at: Int, least: Int) -> Bool {
  require 0 <= at < pieces.size

  pieces[at].ground < least and every place, other in pieces {
    place == at or every point in pieces[at].points { not other.points.has(point) }
  }
}

// In a tie, the earlier one counts as larger.
spec fn is_larger(pieces: [Piece], one: Int, other: Int) -> Bool {
  require 0 <= one < pieces.size and 0 <= other < pieces.size

  pieces[one].ground > pieces[other].ground
    or (pieces[one].ground == pieces[other].ground and one < other)
}

fn pieces_of(atlas: Atlas) -> List<Piece> {
  claim every piece in result {
    atlas.districts.get(piece.district) is some(district)
      and any part in district.in_pieces(district.rings) { piece.is_made_of(atlas.borders, part) }
  }

  claim every number, district in atlas.districts {
    every part in district.in_pieces(district.rings) {
      any piece in result {
        piece.district == number and piece.is_made_of(atlas.borders, part)
      }
    }
  }

  var pieces = List<Piece>()
  for number, district in atlas.districts {
    for part in district.in_pieces(district.rings) {
      pieces.push(Piece.of(atlas.borders, number, part))
    }
  }

  pieces
}

spec fn Piece.is_made_of(self, borders: [Border], part: Part) -> Bool {
  rings = part.map(sides => path_along(borders, sides))
  @ground == ground_of(rings)
    and @points == rings.flat_map(points => points)
    and @borders == part.flat_map(sides => sides.map(side => side.border))
}

fn Piece.of(borders: [Border], district: Size, part: Part) -> Piece {
  claim result.district == district and result.is_made_of(borders, part)

  rings = part.map(sides => walk(borders, sides))
  prove rings == part.map(sides => path_along(borders, sides))
  Piece {
    district,
    borders: part.flat_map(sides => sides.map(side => side.border)),
    points: rings.flat_map(points => points),
    ground: rings.sum(points => doubled_area(points)),
  }
}

// The borders that go, how many pieces that is, and the districts that keep a speck.
fn sift(pieces: [Piece], least: Int) -> (Set<Size>, Int, List<Size>) {
  claim every border: Size { result.0.has(border) == is_dropped(pieces, border, least) }
  claim result.1 == range_list(0, pieces.size).count(at => goes(pieces, at, least))

  is_speck = find_specks(pieces, least)
  mainstays = find_mainstays(pieces, is_speck)
  prove every at, piece in pieces {
    goes(pieces, at, least) == (is_speck[at] and mainstays.get(piece.district) != at)
  }

  var gone = Set<Size>(), count = 0, spared = List<Size>()
  for at, piece in pieces {
    invariant count == range_list(0, at).count(done => goes(pieces, done, least))
    invariant every border: Size {
      gone.has(border) == any done in 0..at {
        pieces[done].borders.has(border) and goes(pieces, done, least)
      }
    }

    if not is_speck[at] { continue }
    if mainstays[piece.district] == at {
      spared.push(piece.district)
    } else {
      spec before = gone
      for place, border in piece.borders {
        invariant every it: Size {
          gone.has(it) == (before.has(it) or piece.borders[..place].has(it))
        }

        gone.add(border)
      }

      count += 1
    }
  }

  (gone, count, spared)
}

// In an atlas, two pieces can only touch at a point that both have.
fn find_specks(pieces: [Piece], least: Int) -> List<Bool> {
  claim result.size == pieces.size
    and every at, is_speck in result { is_speck == is_speck_among(pieces, at, least) }

  var first = Map<Int, Size>(), shared = Set<Int>()
  for at, piece in pieces {
    invariant is_true_of(pieces, at, first, shared)
    invariant every done in 0..at { are_noted(pieces[done].points, done, first, shared) }

    for place, point in piece.points {
      invariant is_true_of(pieces, at + 1, first, shared)
      invariant every done in 0..at { are_noted(pieces[done].points, done, first, shared) }
      invariant are_noted(piece.points[..place], at, first, shared)

      // A piece may touch itself, as where a lake meets its coast.
      if first.get_or_insert(point.id(), at) != at { shared.add(point.id()) }
    }
  }

  pieces.map(piece => piece.ground < least and not piece.points.any(it => shared.has(it.id())))
}

// Within `count` pieces, each point's first owner has it, and so has another if it's shared.
spec fn is_true_of(pieces: [Piece], count: Int, first: Map<Int, Size>, shared: Set<Int>) -> Bool {
  require 0 <= count <= pieces.size

  (every id, owner in first { owner < count and pieces[owner].has(id) }) and every id in shared {
    first.get(id) is some(owner)
      and any other in 0..count { other != owner and pieces[other].has(id) }
  }
}

spec fn Piece.has(self, id: Int) -> Bool {
  any point in @points { point.id() == id }
}

// Each of this piece's points is down as its own, or as shared.
spec fn are_noted(points: [Point], piece: Int, first: Map<Int, Size>, shared: Set<Int>) -> Bool {
  every point in points {
    first.get(point.id()) is some(owner) and (owner == piece or shared.has(point.id()))
  }
}

// A piece for each district to keep, whatever else goes. It's the first that isn't a speck, or else
// the largest.
fn find_mainstays(pieces: [Piece], is_speck: [Bool]) -> Map<Size, Size> {
  proved require is_speck.size == pieces.size
  claim every at in 0..pieces.size { has_mainstay(pieces, is_speck, result, at) }

  var mainstays = Map<Size, Size>()
  for at, piece in pieces {
    invariant every district, best in mainstays { best < at and pieces[best].district == district }

    best = mainstays.get(piece.district) else at
    is_better = is_speck[best] and (not is_speck[at] or piece.ground > pieces[best].ground)
    mainstays[piece.district] = if is_better { at } else { best }
  }

  mainstays
}

// The piece's district has a mainstay, which is the piece itself or has a better right to stay.
spec fn has_mainstay(
  pieces: [Piece],
  is_speck: [Bool],
  mainstays: Map<Size, Size>,
  at: Int,
) -> Bool {
  require 0 <= at < pieces.size and is_speck.size == pieces.size

  mainstays.get(pieces[at].district) is some(best)
    and best < pieces.size
    and pieces[best].district == pieces[at].district
    and (best == at or not is_speck[best] or (is_speck[at] and is_larger(pieces, best, at)))
}

fn all_but(borders: [Border], gone: Set<Size>) -> List<Border> {
  claim every number, line in borders { gone.has(number) or result.has(line) }
  claim every line in result {
    any number, own in borders { own == line and not gone.has(number) }
  }

  var kept = List<Border>()
  for number, line in borders {
    if not gone.has(number) { kept.push(line) }
  }

  kept
}
