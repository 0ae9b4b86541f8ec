// These paste maps that straddle the 180th meridian, and read back what's exported.
import random
import ../input/grid { Axes }
import ../output/formats { Format }
import ../pipeline { Options, SnapStep, Traced, snap_pixels }
import ../slim { Slim }
import ../test_support/globe { alaska, half_the_world_apart }
import ../test_support/pastes { slim_of }
import ../test_support/quilts { patch_size, quilt }
import ../test_support/readers { Drawn, Spot, read_geojson }

const mainland: List<Spot> = [(-170.5, 52.5), (-170.5, 58.5), (-160.5, 52.5), (-160.5, 58.5)]

fn as_exported(slim: Slim) -> List<Drawn> { read_geojson(Format.geojson.write(slim)) }

// The corners of each of a district's rings, from west to east.
fn corners(district: Drawn) -> List<List<Spot>> {
  district.pieces.flatten().map(ring => ring.filter(spot => turns_at(spot, ring)).sorted())
}

// A ring keeps the point that it starts at, which may be in the middle of a straight edge.
fn turns_at(spot: Spot, ring: [Spot]) -> Bool {
  at = ring.find(spot) else panic("it's one of the ring's")
  (from, to) = (ring[(at + ring.size - 1) % ring.size], ring[(at + 1) % ring.size])
  (spot.0 - from.0) * (to.1 - spot.1) != (spot.1 - from.1) * (to.0 - spot.0)
}

test "an island beyond the meridian is brought round to its mainland" {
  [main, attu] = as_exported(slim_of(alaska)) else panic("there aren't two districts")
  expect corners(attu) == [[(-187.5, 52.5), (-186.5, 53.5), (-185.5, 52.5)]]
  expect corners(main) == [mainland] and not main.is_tiny and not attu.is_tiny
  expect 52.5 < attu.label.1 < 53.5 - (attu.label.0 + 186.5).abs()

  grid = Traced.of(alaska, Options {}).grid
  expect grid.decimal(grid.width) == "27" and grid.decimal(grid.west) == "-187.5"
}

test "a district that was cut along the meridian is one piece" {
  text = "Viti: 177.5,-18 178.5,-18 178.5,-17.5 177.5,-17.5\n"
    + "Taveuni\tMULTIPOLYGON(((179 -17,180 -17,180 -16,179 -16,179 -17)),"
    + "((-180 -17,-179.5 -17,-179.5 -16,-180 -16,-180 -17)))"
  expect as_exported(slim_of(text)).map(it => corners(it)) == [
    [[(177.5, -18.0), (177.5, -17.5), (178.5, -18.0), (178.5, -17.5)]],
    [[(179.0, -17.0), (179.0, -16.0), (180.5, -17.0), (180.5, -16.0)]],
  ]
}

test "numbers that are set to x, y aren't moved" {
  expect as_exported(slim_of(alaska, axes: each(Axes.y_up, Axes.y_down))).map(it => corners(it))
    == [[mainland], [[(172.5, 52.5), (173.5, 53.5), (174.5, 52.5)]]]
}

test "nor is a map whose empty band is exactly 180 degrees wide" {
  expect as_exported(slim_of(half_the_world_apart)).map(it => corners(it)) == [
    [[(-100.5, 10.0), (-100.5, 20.0), (-90.0, 10.0), (-90.0, 20.0)]],
    [[(90.0, 10.0), (90.0, 20.0), (100.5, 10.0), (100.5, 20.0)]],
  ]
}

test "nor is one whose band is that wide between decimals that a computer can't hold exactly" {
  hundredths = each(1, 7, 1010, 3333, 5199, 6401, 8999, 12_803, 16_901)
  (west, east) = (F64(hundredths - 18_000) / 100.0, F64(hundredths) / 100.0)
  text = "W: {west},0 {west},9 -179.995,9\nE: {east},0 {east},9 179.995,9"
  expect Traced.of(text, Options {}).join is none
}

test "nor is one with a belt round the globe, which would vanish" {
  text = "Tropics: -180,-23.5 180,-23.5 180,23.5 -180,23.5\nAttu: 172.5,52.5 174.5,52.5 173.5,53.5"
  expect corners(as_exported(slim_of(text))[0])
    == [[(-180.0, -23.5), (-180.0, 23.5), (180.0, -23.5), (180.0, 23.5)]]
}

test "districts that meet at the meridian are neighbors, and in a tie the positive side moves" {
  text = "A: 179,0.5 180,0.5 180,2 179,2\nB: -180,0.5 -179,0.5 -179,2 -180,2"
  expect layout(Traced.of(text, Options {})) == ["A: 1", "B: 1", "A|B"]
  expect corners(as_exported(slim_of(text))[0])
    == [[(-181.0, 0.5), (-181.0, 2.0), (-180.0, 0.5), (-180.0, 2.0)]]
}

type Longitude = Int where -180 <= it <= 175
type Corners = Int where 3 <= it <= 4

// A triangle or a square that's five degrees wide.
type Isle { west: Longitude, corners: Corners }
type Isles = List<Isle> where 1 <= it.size <= 4

fn Isle.ring(self, row: Int) -> List<(Int, Int)> {
  offsets = [(0, 0), (5, 0), (5, 5), (0, 5)]
  offsets[..@corners].map(((x, y)) => (@west + x, 10 * row + y))
}

// Where a longitude belongs, in the words of the rule.
fn where_it_belongs(longitude: Int, all: [Int]) -> Int {
  for west in all {
    east = all.filter(it => it > west).min() else continue
    if east - west <= 180 { continue }
    if all.count(it => it >= east) <= all.count(it => it <= west) {
      return if longitude >= east { longitude - 360 } else { longitude }
    }

    return if longitude <= west { longitude + 360 } else { longitude }
  }

  longitude
}

test "islands anywhere on the globe are exported where they belong" (isles: Isles, axes: Axes) {
  set_time_limit(120s)
  rings = List.filled_by(isles.size, row => isles[row].ring(row))
  lines = rings.map(ring => {
    ring.map(((x, y)) => if axes is :latitude_first { "{y},{x}" } else { "{x},{y}" }).join(" ")
  })

  all = rings.flatten().map(spot => spot.0)
  expected = rings.map(ring => {
    moved = ring.map(((x, y)) => (if axes.is_in_degrees { where_it_belongs(x, all) } else { x }, y))
    moved.map(((x, y)) => (F64(x), F64(y))).sorted()
  })

  expect as_exported(slim_of(lines.join("\n\n"), axes: axes)).flat_map(it => corners(it))
    == expected
}

// Each district's pieces and holes, and who is beside each shared border.
fn layout(traced: Traced) -> List<Text> {
  names = traced.atlas.names()
  pieces: List<Text> = traced.atlas.districts.map(it => {
    "{it.name}: {it.ring_counts.sorted().map(count => "{count}").join("+")}"
  })

  pairs: List<Text> = traced.atlas.borders.filter_map(line => {
    [names[try line.left], names[try line.right]].sorted().join("|")
  })

  pieces + pairs.sorted()
}

// `parts` are in ten-thousandths of a degree, and none crosses the meridian.
fn on_the_globe(name: Str, parts: [List<quilts.Spot>], east: Int) -> Text {
  polygons = parts.map(ring => {
    shift = if ring.any(spot => spot.0 + east > 1_800_000) { east - 3_600_000 } else { east }
    "(({ring.map(((x, y)) => "{x + shift}e-4 {y}e-4").join(",")}))"
  })

  "{name}\tMULTIPOLYGON({polygons.join(",")})\n"
}

type Owner = Int where 0 <= it <= 3

test "tiles that are cut by the meridian have the pieces, lakes and neighbors that they would elsewhere" (
  owners: [Owner; 12],
  snap_step: SnapStep,
) {
  set_time_limit(120s)
  var straddling = "", elsewhere = ""
  for owner in 0..3 {
    tiles = List.filled_by(12, at => at).filter(at => owners[at] == owner).map(at => {
      (x, y) = (at % 4 * 10_000, at / 4 * 10_000)
      [(x, y), (x + 10_000, y), (x + 10_000, y + 10_000), (x, y + 10_000)].list()
    })

    if tiles.is_empty() { continue }
    straddling += on_the_globe("D{owner}", tiles, 1_780_000)
    elsewhere += on_the_globe("D{owner}", tiles, 0)
  }

  if elsewhere.is_empty() { return }
  options = Options { axes: :longitude_first, snap_step }
  (joined, whole) = (Traced.of(straddling, options), Traced.of(elsewhere, options))
  expect layout(joined) == layout(whole) and joined.upsets.is_empty()
  expect joined.atlas.borders == whole.atlas.borders
}

// The part of the ring that's on one side of a north-south line.
fn clipped(ring: [quilts.Spot], line: Int, side: Int, edit dice: random.Rng) -> List<quilts.Spot> {
  var kept = List<quilts.Spot>()
  for at, from in ring {
    to = ring[(at + 1) % ring.size]
    if (from.0 - line) * side >= 0 { kept.push(from) }
    if (from.0 - line) * (to.0 - line) < 0 {
      (west, east) = (min(from, to), max(from, to))
      kept.push((line, west.1 + (east.1 - west.1) * (line - west.0) / (east.0 - west.0)))
    }
  }

  // A tool that cuts a ring often starts each part at the cut.
  cuts = List.filled_by(kept.size, at => at).filter(at => kept[at].0 == line)
  start = if cuts.is_empty() { 0 } else { cuts[dice.below(cuts.size)] }
  kept[start..] + kept[..start]
}

test "jagged districts that are cut by the meridian are whole, even with a ragged one among them" (
  seed: u64,
  snap_step: SnapStep,
) {
  set_time_limit(120s)
  var dice = random.new(seed), patches = quilt(edit dice), text = ""
  ragged = dice.below(patches.size)
  slip = (snap_pixels[snap_step] * F64(patch_size) / 2000.0).to_int() else 0
  patches[ragged] = patches[ragged].retraced(slip, edit dice)
  line = patch_size * 7 / 5
  for patch in patches {
    parts = [-1, 1]
      .map(side => clipped(patch.ring, line, side, edit dice))
      .filter(it => not it.is_empty())
    text += on_the_globe(patch.name, parts, 1_800_000 - line)
  }

  traced = Traced.of(text, Options { axes: :longitude_first, snap_step })
  expect traced.upsets.is_empty() and traced.grid.real_length(F64(traced.grid.width)) < 4e6
  for seam in quilts.seams(patches) { expect layout(traced).has(seam.cut(' ').0) }
  for number, patch in patches {
    if number != ragged { expect layout(traced).has("{patch.name}: 1") }
  }
}
