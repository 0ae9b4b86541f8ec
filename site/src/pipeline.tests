// These paste a map, and judge the districts and borders that are found in it.
import random
import ./geometry/point { Point }
import ./map/border { junctions }
import ./quilts { pasted, quilt, seams }

fn sketch(traced: Traced, points: [Point]) -> Text {
  points.map(point => "{traced.grid.written(point).0},{traced.grid.written(point).1}").join(" ")
}

// Each district's name, and how many rings each of its pieces has.
fn pieces(traced: Traced) -> List<Text> {
  traced.atlas.districts.map(it => "{it.name}: {it.ring_counts.map(count => "{count}").join("+")}")
}

// Who is beside each shared border, and where it ends.
fn shared_borders(traced: Traced) -> List<Text> {
  names = traced.atlas.names()
  traced.atlas.borders
    .filter_map(line => {
      pair = [names[try line.left], names[try line.right]].sorted().join("|")
      "{pair} {sketch(traced, [line.start(), line.end()].sorted_by(end => end.id()))}"
    })
    .sorted()
}

const west = "POLYGON((0 0,10 0,10 10,0 10,0 0))"
const east = "POLYGON((10 0,20 0,20 10,10 10,10 0))"

test "each row of a name and a WKT shape is a district" {
  between = each("\t", " ", ",", " | ", ": ")
  traced = Traced.of("West{between}{west}\nEast{between}{east}", Options {})
  expect pieces(traced) == ["West: 1", "East: 1"]
  expect shared_borders(traced) == ["East|West 10,0 10,10"]
}

test "a WKT shape keeps its parts and holes, and its name may have brackets or be a number" {
  text = "Ward 1 (old)\tMULTIPOLYGON(((0 0,10 0,10 10,0 10,0 0),(2 2,4 2,4 4,2 4,2 2)),"
    + "((30 0,40 0,40 10,30 10,30 0)))\n2\tSRID=4326;{east}"
  traced = Traced.of(text, Options {})
  expect pieces(traced) == ["Ward 1 (old): 2+1", "2: 1"]
  expect shared_borders(traced) == ["2|Ward 1 (old) 10,0 10,10"]
}

test "a WKT shape takes the name above it only if that has no points yet" {
  text = "West\n{west}\n{east}\nEast POLYGON((20 0,30 0,30 10,20 10,20 0))"
  traced = Traced.of(text, Options {})
  expect pieces(traced) == ["West: 1", "District 2: 1", "East: 1"]
  expect shared_borders(traced) == ["District 2|East 20,0 20,10", "District 2|West 10,0 10,10"]
}

test "each outline before the first name is a district" {
  traced = Traced.of("0,0 10,0 10,10 0,10\n\n10,0 20,0 20,10 10,10", Options {})
  expect pieces(traced) == ["District 1: 1", "District 2: 1"]
  expect shared_borders(traced) == ["District 1|District 2 10,0 10,10"]
}

test "further outlines under a name are that district's" {
  traced = Traced.of("West\n0,0 10,0 10,10 0,10\n\n30,0 40,0 40,10 30,10", Options {})
  expect pieces(traced) == ["West: 1+1"]
}

const quarters = """
  SW: 0,0 1000,0 1000.1,999.8 1000,1000 999.8,999.9 0,1000
  SE: 1000,0 2000,0 2000,1000 1000.2,1000.1 1000,1000 1000.1,999.8
  NW: 0,1000 999.8,999.9 1000,1000 1000.1,1000.2 1000,2000 0,2000
  NE: 1000,1000 1000.2,1000.1 2000,1000 2000,2000 1000,2000 1000.1,1000.2
  """

const quarter_borders: List<Text> = [
  "NE|NW 1000,1000 1000,2000",
  "NE|SE 1000,1000 2000,1000",
  "NW|SW 0,1000 1000,1000",
  "SE|SW 1000,0 1000,1000",
]

test "four districts that fit exactly still meet at one point, at every snap distance" {
  traced = Traced.of(quarters, Options { snap_step: SnapStep(each(0..=10)) })
  expect pieces(traced) == ["SW: 1", "SE: 1", "NW: 1", "NE: 1"]
  expect shared_borders(traced) == quarter_borders
  expect traced.atlas.borders.size == 8 and junctions(traced.atlas.borders).size == 5
}

test "a district that nearly matches is joined to those that fit, and leaves them as they were" {
  traced = Traced.of("{quarters}\nFar: 2000.2,0 3000,0 3000,1000 2000.2,1000", Options {})
  expect pieces(traced) == ["SW: 1", "SE: 1", "NW: 1", "NE: 1", "Far: 1"]
  expect shared_borders(traced) == ["Far|SE 2000,0 2000,1000"] + quarter_borders
}

test "a map that fits exactly comes through any snap untouched" (seed: u64, snap_step: SnapStep) {
  set_time_limit(120s)
  var dice = random.new(seed)
  patches = quilt(edit dice)
  traced = Traced.of(pasted(patches), Options { snap_step })
  expect pieces(traced) == patches.map(it => "{it.name}: 1")
  expect shared_borders(traced) == seams(patches)
  expect traced.moves.is_empty() and traced.gaps_closed == 0 and not traced.has_overlaps
}

test "a ragged district is joined, and the rest keep their junctions, neighbors and pieces" (
  seed: u64,
  snap_step: SnapStep,
) {
  set_time_limit(120s)
  var dice = random.new(seed), patches = quilt(edit dice)
  expected = seams(patches)
  slip = (snap_pixels[snap_step] * F64(3 * quilts.patch_size) / 360.0 / 8.0).to_int() else 0
  ragged = dice.below(patches.size)
  patches[ragged] = patches[ragged].retraced(slip, edit dice)
  traced = Traced.of(pasted(patches), Options { snap_step })
  expect pieces(traced) == patches.map(it => "{it.name}: 1")

  // Where only the ragged one and a neighbor meet, the junction may be either's.
  found = shared_borders(traced)
  expect found.map(it => it.cut(' ').0) == expected.map(it => it.cut(' ').0)
  name = patches[ragged].name
  expect found.filter(it => not it.contains(name)) == expected.filter(it => not it.contains(name))
}
