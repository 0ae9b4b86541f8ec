// These paste a map, and judge the districts and borders that are found in it.
import random
import ./geometry/point { Point }
import ./geometry/ring { area, is_inside }
import ./geometry/ruler { Ruler }
import ./input/sample
import ./map/border { all_sides, junctions }
import ./map/parts { assemble }
import ./test_support/geojson { feature_of, geometry_collection }
import ./test_support/quilts { Patch, Spot, astray, pasted, quilt, seams, traced_apart }

fn sketch(traced: Traced, points: [Point]) -> Text {
  points.map(point => "{traced.grid.written(point).0},{traced.grid.written(point).1}").join(" ")
}

// Each district's name, and how many rings each of its pieces has.
fn pieces(traced: Traced) -> List<Text> {
  traced.atlas.districts.map(it => "{it.name}: {it.ring_counts.map(count => "{count}").join("+")}")
}

// Who is beside each shared border, and where it ends.
fn shared_borders(traced: Traced) -> List<Text> {
  names = traced.atlas.names()
  traced.atlas.borders
    .filter_map(line => {
      pair = [names[try line.left], names[try line.right]].sorted().join("|")
      "{pair} {sketch(traced, [line.start(), line.end()].sorted_by(end => end.id()))}"
    })
    .sorted()
}

const west = "POLYGON((0 0,10 0,10 10,0 10,0 0))"
const east = "POLYGON((10 0,20 0,20 10,10 10,10 0))"

test "each row of a name and a WKT shape is a district" {
  between = each("\t", " ", ",", " | ", ": ")
  traced = Traced.of("West{between}{west}\nEast{between}{east}", Options {})
  expect pieces(traced) == ["West: 1", "East: 1"]
  expect shared_borders(traced) == ["East|West 10,0 10,10"]
}

test "a WKT shape keeps its parts and holes, and its name may have brackets or be a number" {
  text = "Ward 1 (old)\tMULTIPOLYGON(((0 0,10 0,10 10,0 10,0 0),(2 2,4 2,4 4,2 4,2 2)),"
    + "((30 0,40 0,40 10,30 10,30 0)))\n2\tSRID=4326;{east}"
  traced = Traced.of(text, Options {})
  expect pieces(traced) == ["Ward 1 (old): 2+1", "2: 1"]
  expect shared_borders(traced) == ["2|Ward 1 (old) 10,0 10,10"]
}

test "a WKT shape takes the name above it only if that has no points yet" {
  text = "West\n{west}\n{east}\nEast POLYGON((20 0,30 0,30 10,20 10,20 0))"
  traced = Traced.of(text, Options {})
  expect pieces(traced) == ["West: 1", "District 2: 1", "East: 1"]
  expect shared_borders(traced) == ["District 2|East 20,0 20,10", "District 2|West 10,0 10,10"]
}

test "each outline before the first name is a district" {
  traced = Traced.of("0,0 10,0 10,10 0,10\n\n10,0 20,0 20,10 10,10", Options {})
  expect pieces(traced) == ["District 1: 1", "District 2: 1"]
  expect shared_borders(traced) == ["District 1|District 2 10,0 10,10"]
}

test "further outlines under a name are that district's" {
  traced = Traced.of("West\n0,0 10,0 10,10 0,10\n\n30,0 40,0 40,10 30,10", Options {})
  expect pieces(traced) == ["West: 1+1"]
}

const quarters = """
  SW: 0,0 1000,0 1000.1,999.8 1000,1000 999.8,999.9 0,1000
  SE: 1000,0 2000,0 2000,1000 1000.2,1000.1 1000,1000 1000.1,999.8
  NW: 0,1000 999.8,999.9 1000,1000 1000.1,1000.2 1000,2000 0,2000
  NE: 1000,1000 1000.2,1000.1 2000,1000 2000,2000 1000,2000 1000.1,1000.2
  """

const quarter_borders: List<Text> = [
  "NE|NW 1000,1000 1000,2000",
  "NE|SE 1000,1000 2000,1000",
  "NW|SW 0,1000 1000,1000",
  "SE|SW 1000,0 1000,1000",
]

test "four districts that fit exactly still meet at one point, at every snap distance" {
  traced = Traced.of(quarters, Options { snap_step: SnapStep(each(0..=10)) })
  expect pieces(traced) == ["SW: 1", "SE: 1", "NW: 1", "NE: 1"]
  expect shared_borders(traced) == quarter_borders
  expect traced.atlas.borders.size == 8 and junctions(traced.atlas.borders).size == 5
}

test "a district that nearly matches is joined to those that fit, and leaves them as they were" {
  traced = Traced.of("{quarters}\nFar: 2000.2,0 3000,0 3000,1000 2000.2,1000", Options {})
  expect pieces(traced) == ["SW: 1", "SE: 1", "NW: 1", "NE: 1", "Far: 1"]
  expect shared_borders(traced) == ["Far|SE 2000,0 2000,1000"] + quarter_borders
}

test "a map that fits exactly comes through any snap untouched" (seed: u64, snap_step: SnapStep) {
  set_time_limit(120s)
  var dice = random.new(seed)
  patches = quilt(edit dice)
  traced = Traced.of(pasted(patches), Options { snap_step })
  expect pieces(traced) == patches.map(it => "{it.name}: 1")
  expect shared_borders(traced) == seams(patches)
  expect traced.moves.is_empty() and traced.gaps_closed == 0 and not traced.has_overlaps
  expect traced.upsets.is_empty()
}

test "a ragged district is joined, and the rest keep their junctions, neighbors and pieces" (
  seed: u64,
  snap_step: SnapStep,
) {
  set_time_limit(120s)
  check_with_one_ragged(seed, snap_step)
}

test "the same holds where a ragged point happens to lie exactly on an outline that fits" {
  (seed, snap_step) = each((664, 3), (781, 3), (1087, 5), (1163, 5), (1473, 3), (2986, 5))
  check_with_one_ragged(u64(seed), SnapStep(snap_step))
}

test "the same holds where a ragged edge happens to run along a border that fits" {
  (seed, snap_step) = each((752, 5), (21_163, 4), (24_444, 5))
  check_with_one_ragged(u64(seed), SnapStep(snap_step))
}

test "the same holds where joining the ragged district upsets the others, which are mended" {
  (seed, snap_step) = each((2824, 5), (4406, 7), (5545, 6), (6884, 5), (9497, 8))
  check_with_one_ragged(u64(seed), SnapStep(snap_step))
}

test "the same holds where a crumb of the ragged district lies at the others' junction" {
  check_with_one_ragged(600, 8)
}

// An eighth of the snap distance.
fn slip_at(snap_step: SnapStep) -> Int {
  (snap_pixels[snap_step] * F64(3 * quilts.patch_size) / 360.0 / 8.0).to_int() else 0
}

fn count_long_borders(traced: Traced) -> Int {
  traced.atlas.borders.count(line => {
    line.is_shared() and Ruler {}.distance(line.start(), line.end()) > F64(quilts.patch_size / 2)
  })
}

fn check_with_one_ragged(seed: u64, snap_step: SnapStep) {
  var dice = random.new(seed), patches = quilt(edit dice)
  expected = seams(patches)
  ragged = dice.below(patches.size)
  patches[ragged] = patches[ragged].retraced(slip_at(snap_step), edit dice)
  traced = Traced.of(pasted(patches), Options { snap_step })
  name = patches[ragged].name
  expect shared_borders(traced).filter(it => not it.contains(name))
    == expected.filter(it => not it.contains(name))

  // One that fits a neighbor is still one piece.
  for district in traced.atlas.districts {
    if expected.any(it => it.contains(district.name) and not it.contains(name)) {
      expect district.ring_counts == [1]
    }
  }

  // The ragged one is joined along each of its sides, though it may have crumbs at its corners.
  expect count_long_borders(traced) == expected.size
}

test "two groups that each fit are joined, and keep their junctions, neighbors and pieces" (
  seed: u64,
  snap_step: SnapStep,
) {
  set_time_limit(120s)
  check_with_two_groups(seed, snap_step)
}

test "the same holds where that leaves a pinhole, or sweeps one crumb into another" {
  (seed, snap_step) = each((1699, 10), (4937, 8), (2179, 10), (4605, 6), (248, 8), (1086, 10))
  check_with_two_groups(u64(seed), SnapStep(snap_step))
}

test "the same holds where the seam is cut at a very shallow angle" {
  (seed, snap_step) = each((695, 10), (702, 8), (29_539, 10))
  check_with_two_groups(u64(seed), SnapStep(snap_step))
}

fn check_with_two_groups(seed: u64, snap_step: SnapStep) {
  var dice = random.new(seed)
  (patches, slip) = (quilt(edit dice), slip_at(snap_step))
  (is_upright, line) = (dice.below(2) == 0, 1 + dice.below(2))
  near = patches.filter(it => (if is_upright { it.column } else { it.row }) < line)
  far = patches.filter(it => not near.has(it))
  slide = (astray(slip, edit dice), astray(slip, edit dice))
  error = slip * dice.below(2)
  moved = far.map(it => it.slid(slide, error, near, edit dice))
  traced = Traced.of(pasted(near + moved), Options { snap_step })

  // A junction on the seam may have joined the one that faces it, and any other is as pasted.
  seam = line * quilts.patch_size
  for (group, shift) in [(near, (0, 0)), (far, slide)] {
    found = shared_borders(traced).filter(it => group.count(patch => it.contains(patch.name)) == 2)
    expect found.map(it => it.cut(' ').0) == seams(group).map(it => it.cut(' ').0)
    for at, expected in seams(group) {
      for (x, y) in ends_in(expected) {
        is_on_seam = (if is_upright { x } else { y }) == seam
        is_faced = is_on_seam and [near, far].all(it => it.count(one => one.ring.has((x, y))) == 2)
        shifts: List<Spot> = if is_faced { [(0, 0), slide] } else { [shift] }
        expect shifts.any(it => ends_in(found[at]).has((x + it.0, y + it.1)))
      }
    }

    for district in traced.atlas.districts {
      if seams(group).any(it => it.contains(district.name)) { expect district.ring_counts == [1] }
    }
  }

  expect count_long_borders(traced) == seams(patches).size
}

type LongSnap = Int where 7 <= it <= 10

test "districts that were all traced apart are joined, with no crumbs or pinholes" (
  seed: u64,
  snap_step: LongSnap,
) {
  set_time_limit(120s)
  check_traced_apart(seed, snap_step)
}

test "the same holds where it takes three sweeps" { check_traced_apart(u64(each(673, 1700)), 10) }

fn check_traced_apart(seed: u64, snap_step: SnapStep) {
  var dice = random.new(seed)
  patches = traced_apart(1 + dice.below(slip_at(snap_step)), edit dice)
  traced = Traced.of(pasted(patches), Options { snap_step })
  lines = traced.atlas.borders

  // The coast may be pinched beside a junction, which leaves a speck that borders only the sea.
  for district in traced.atlas.districts {
    expect district.rings[1..].flatten().all(side => not lines[side.border].is_shared())
  }

  // There's no lake, so the only edge that isn't shared is the coast.
  expect assemble(lines, all_sides(lines).filter(side => side.owner(lines) is none)).is_empty()
}

test "snapping the sample farther gives no district a new piece or lake" {
  set_time_limit(120s)
  usual = pieces(Traced.of(sample.text(), Options {}))
  expect pieces(Traced.of(sample.text(), Options { snap_step: SnapStep(each(7, 10)) })) == usual
}

// The two points in a line such as "P00|P10 100000,0 100000,100000".
fn ends_in(line: Str) -> List<Spot> {
  line.words().list()[1..].map(word => {
    numbers = word.split(',').map(it => it.to_int() else panic("a quilt has whole numbers"))
    (numbers[0], numbers[1])
  })
}

test "shores that are close, with no gap between them, are left alone" {
  text = each(
    // One starts a little way along the other's edge.
    "A: 0,0 1000,0 1000,1000 0,1000\nB: 1000,0.2 2000,0.2 2000,1000 1000,1000",
    // Their border ends at the tip of a thin cape.
    "A: 0,0 1000,0 1000,1000 999.9,900 0,900\nB: 1000,0 2000,0 2000,900 1000.1,900 1000,1000",
    // B has hardly any coast.
    "A: 0,0 999.7,0 999.9,0 500,900 0,900\nB: 999.9,0 1000.1,0 1500,900 500,900\n"
      + "C: 1000.1,0 1000.3,0 2000,0 2000,900 1500,900",
    // B has a peninsula, with a narrow neck between A and C.
    "A: 0,0 999.7,0 999.9,0 500,900 0,900\nC: 1000.1,0 1000.3,0 2000,0 2000,900 1500,900\n"
      + "B: 999.9,0 700,-400 1300,-400 1000.1,0 1500,900 500,900",
  )

  as_pasted = Traced.of(text, Options { snap_step: 0 })
  traced = Traced.of(text, Options { snap_step: SnapStep(each(1..=10)) })
  expect traced.moves.is_empty()
  expect shared_borders(traced) == shared_borders(as_pasted) and pieces(traced) == pieces(as_pasted)
}

fn square(name: Str, x: F64, y: F64) -> Text {
  "{name}: {x},{y} {x + 1000.0},{y} {x + 1000.0},{y + 1000.0} {x},{y + 1000.0}\n"
}

test "one or two districts that have slipped are put back round the same junction" {
  (across, up) = (each(-0.2, 0.0, 0.2), each(-0.1, 0.0, 0.1))
  share = each(0.0, 1.0)
  if across == 0.0 and share == 1.0 { return }  // These still fit, so they'd stay as they are.
  text = square("SW", 0.0, 0.0)
    + square("NW", 0.0, 1000.0)
    + square("SE", 1000.0 + across * share, up * share)
    + square("NE", 1000.0 + across, 1000.0 + up)
  traced = Traced.of(text, Options {})
  expect pieces(traced) == ["SW: 1", "NW: 1", "SE: 1", "NE: 1"] and not traced.has_overlaps
  found = shared_borders(traced)
  expect found.map(it => it.cut(' ').0) == ["NE|NW", "NE|SE", "NW|SW", "SE|SW"]
  expect found.all(it => it.contains(" 1000,1000")) and traced.atlas.borders.size == 8
}

// SW and NE have a border that's shorter than the snap distance, and NW is ragged.
fn short_border(x: F64, y: F64) -> Traced {
  text = square("SW", 0.0, 0.0) + square("NE", 1000.0, 999.9) + square("NW", x, y)
  Traced.of(text, Options {})
}

test "a very short border that fits is kept beside a ragged district" {
  traced = short_border(each(-0.1, 0.1), 1000.1)
  expect shared_borders(traced).has("NE|SW 1000,999.9 1000,1000") and traced.upsets.is_empty()
}

test "where joining that district takes the border away, that's reported" {
  traced = short_border(-0.1, 1000.0)
  expect not shared_borders(traced).any(it => it.starts_with("NE|SW"))
  expect traced.upsets.any(it => it.kind is :neighbors and it.districts == [0, 1])
}

test "a border that's exact at one end and ragged at the other is joined, and that end stays" {
  corner = each("1000.2,1000", "999.8,1000")
  text = "A: 0,0 999.9,0 1000,0 1000,500 1000,1000 0,1000\n"
    + "B: 1000,0 1000.1,0 2000,0 2000,1000 {corner} 1000,500"
  expect shared_borders(Traced.of(text, Options {})) == ["A|B 1000,0 1000,1000"]
}

test "a thin slot between districts that fit is closed without making new neighbors" {
  text = square("SW", 0.0, 0.0)
    + square("S", 1000.0, 0.0)
    + square("SE", 2000.0, 0.0)
    + square("NW", 0.0, 1000.0)
    + square("NE", 2000.0, 1000.0)
    + "N: 1000,1000.2 2000,1000.2 2000,2000 1000,2000"
  traced = Traced.of(text, Options {})
  expect shared_borders(traced).map(it => it.cut(' ').0)
    == ["NE|SE", "NW|SW", "N|NE", "N|NW", "N|S", "S|SE", "S|SW"]
  expect traced.upsets.is_empty()
}

test "towns on top of districts that fit keep their ground, and snap to the border beside them" {
  text = "A: 0,0 1000,0 1000,400 1000,600 1000,1000 0,1000\n{square("B", 1000.0, 0.0)}"
    + "Town: 800,400 999.8,400 999.8,600 800,600\nDot: 500,500 500.1,500 500.1,500.1 500,500.1"
  traced = Traced.of(text, Options { snap_step: SnapStep(each(5, 10)) })
  expect pieces(traced) == ["A: 2", "B: 1", "Town: 1", "Dot: 1"]
  expect shared_borders(traced).has("B|Town 1000,400 1000,600")
}

// Each strip is twice as wide as the last, so a district's width says which strips are in it.
const strips = """
  A: 0,0 1,0 1,9 0,9
  B: 1,0 3,0 3,9 1,9
  C: 3,0 7,0 7,9 3,9
  D: 7,0 15,0 15,9 7,9
  """

type Strip = Int where 0 <= it <= 3
type Regrouping = join(Strip, Strip) | split(Strip)
type Regroupings = List<Regrouping> where it.size <= 8

test "after any merges and splits, each district has the ground of just its members" (
  steps: Regroupings,
) {
  traced = Traced.of(strips, Options {})
  var plan = traced.plan(), model: List<Text> = ["A", "B", "C", "D"]
  unit = area(plan.atlas.outline(0)[0])
  for number, step in steps {
    match step {
      :join(one, other) => {
        chosen: List<Text> = [model[one], model[other]]
        plan = traced.plan(plan.roster.merged(chosen, "M{number}"))
        model = model.map(name => if chosen.has(name) { "M{number}" } else { name })
      }
      :split(one) => {
        name = copy model[one]
        plan = traced.plan(plan.roster.split(name))
        for at in 0..4 {
          if model[at] == name { model[at] = "ABCD"[at..at + 1] }
        }
      }
    }

    expect Set.of(plan.atlas.names()) == Set.of(model)
    for district, name in plan.atlas.names() {
      width = [0, 1, 2, 3].sum(at => if model[at] == name { 2.pow(at) } else { 0 })
      expect plan.atlas.outline(district).sum(points => area(points)) == F64(width) * unit
    }
  }
}

test "the merges of another paste aren't carried out" {
  roster = Roster(["A", "B", "D", "C"]).merged(["A", "B"], "AB")
  expect Traced.of(strips, Options {}).plan(roster).atlas.names() == ["A", "B", "C", "D"]
}

test "in the far north, a gap that runs north and south is snapped like any other" {
  // The gap is 22 m wide, and the snap distance is 31 m.
  text = "A: 10,59.5 11,59.5 11,60.5 10,60.5\nB: 11.0004,59.5 12,59.5 12,60.5 11.0004,60.5"
  expect shared_borders(Traced.of(text, Options {})) == ["A|B 11,59.5 11,60.5"]
}

type Latitude = Int where -80 <= it <= 80

// Corners that face each other, corners that face an edge, or a sliver with no point near another.
type Mismatch = corners | edge | sliver

// The map is 360 pixels each way, and the usual snap distance is a tenth of one.
fn pair_at(latitude: Latitude, mismatch: Mismatch, is_upright: Bool, gap: F64) -> Text {
  (near, far) = (180.0, 180.0 + gap)
  first: List<(F64, F64)> = [(0.0, 0.0), (near, 0.0), (near, 360.0), (0.0, 360.0)]
  facing: List<(F64, F64)> = match mismatch {
    :corners => [(far, 360.0), (far, 0.0)]
    :edge => [(far, 300.0), (far, 60.0)]
    :sliver => [(near, 360.0), (far + gap, 180.0), (near, 0.0)]
  }

  rings = [first, facing + [(360.0, 0.0), (360.0, 360.0)]].map(ring => {
    ring.map(((across, along)) => {
      (x, y) = if is_upright { (across, along) } else { (along, across) }
      "{x / 360.0 / F64(latitude).to_radians().cos()},{F64(latitude) + y / 360.0 - 0.5}"
    })
  })

  "A: {rings[0].join(" ")}\nB: {rings[1].join(" ")}"
}

test "the snap distance is the same on the ground, at any latitude and in either direction" (
  latitude: Latitude,
  mismatch: Mismatch,
  is_upright: Bool,
) {
  for gap in [0.09, 0.11] {
    traced =
      Traced.of(pair_at(latitude, mismatch, is_upright, gap), Options { axes: :longitude_first })
    expect shared_borders(traced).size == if gap < 0.1 { 1 } else { 0 }
  }
}

// A tiny town stands at the head of a long, thin gap between two ragged districts.
fn town_by_a_gap(half_town: F64, half_gap: F64, place: Size) -> Text {
  (left, right, bottom) = (180.0 - half_town, 180.0 + half_town, 100.0 - 2.0 * half_town)
  (west_bank, east_bank) = (left - 0.01, right + 0.01)
  var lines: List<Text> = [
    "A: 0,0 {west_bank},0 {west_bank},100.01 {180.0 - half_gap},100.01 180,300 180,360 0,360",
    "B: 360,0 {east_bank},0 {east_bank},100.01 {180.0 + half_gap},100.01 180,300 180,360 360,360",
  ]

  lines.insert(place, "Town: {left},{bottom} {right},{bottom} {right},100 {left},100")
  lines.join("\n")
}

test "a tiny town isn't given the long gap beside it" {
  traced = Traced.of(town_by_a_gap(0.1, 0.06, 0), Options {})
  expect traced.gaps_closed == 1
    and not sketch(traced, traced.atlas.outline(0)[0]).contains("180,300")
}

type Tenths = Int where 1 <= it <= 9

test "a tiny town keeps about its size, whatever is closed beside it" (
  town: Tenths,
  gap: Tenths,
  snap_step: SnapStep,
) {
  half_town = F64(town) / 20.0
  for place in 0..3 {
    text = town_by_a_gap(half_town, half_town * F64(gap) / 10.0, place)
    traced = Traced.of(text, Options { snap_step })
    ground = area(traced.atlas.outline(place)[0]) * traced.grid.real_length(1.0).powi(2)
    expect 0.5 <= ground / (2.0 * half_town).powi(2) <= 2.0
  }
}

// Two districts that fit exactly, but for a lake on their border. A unit is a pixel on a phone.
fn round_a_lake(width: F64, length: F64, corners: Int) -> Traced {
  banks: List<Text> = [-0.5, 0.5].map(side => {
    spots: List<Text> = List.filled_by(corners + 2, at => {
      angle = (180.0 * F64(at) / F64(corners + 1)).to_radians()
      "{180.0 + side * width * angle.sin()},{100.0 - length / 2.0 * angle.cos()}"
    })

    spots.join(" ")
  })

  text = "A: 0,0 180,0 {banks[0]} 180,360 0,360\nB: 360,0 180,0 {banks[1]} 180,360 360,360"
  Traced.of(text, Options { snap_step: 8 })
}

test "a pond that's wider than the snap distance stays, and a sliver goes without a warning" {
  pond = round_a_lake(1.8, 2.0, 9)
  expect shared_borders(pond) == ["A|B 180,0 180,99", "A|B 180,101 180,360"]
  sliver = round_a_lake(1.5, 50.0, 1)
  expect shared_borders(sliver) == ["A|B 180,0 180,360"] and sliver.upsets.is_empty()
}

type Thirtieths = Int where 1 <= it <= 90

test "a lake on an exact border is either kept whole or closed, and is never warned of" (
  across: Thirtieths,
  along: Thirtieths,
  corners: Tenths,
) {
  (width, length) = (F64(across) / 30.0, F64(along).powi(2) / 50.0)
  traced = round_a_lake(width, length, corners)
  expect traced.upsets.is_empty() and pieces(traced) == ["A: 1", "B: 1"]
  borders = shared_borders(traced).size
  if width <= 1.0 and length > 30.0 * width { expect borders == 1 }
  if min(width, length) > 2.2 or width < length < 3.0 * width { expect borders == 2 }
}

// A square lake, from which a creek narrows to nothing over 250 pixels.
fn lake_with_a_creek(width: F64, creek: F64, snap_step: SnapStep) -> Traced {
  banks: List<Text> = [-0.5, 0.5].map(side => {
    (shore, mouth, top) = (180.0 + side * width, 180.0 + side * creek, 50.0 + width)
    "180,50 {shore},50 {shore},{top} {mouth},{top} 180,310"
  })

  text = "A: 0,0 180,0 {banks[0]} 180,360 0,360\nB: 360,0 180,0 {banks[1]} 180,360 360,360"
  Traced.of(text, Options { snap_step })
}

fn is_water(traced: Traced, x: F64, y: F64) -> Bool {
  cell = traced.grid.real_length(1.0)
  spot = Point {
    x: (x / cell).to_int_clamped(0, 1_000_000),
    y: (y / cell).to_int_clamped(0, 1_000_000),
  }

  [0, 1].all(district => not is_inside(spot, traced.atlas.outline(district)))
}

test "a lake isn't filled in along with its creek" {
  expect is_water(lake_with_a_creek(2.5, 0.12, 5), 179.5, 51.0)
}

test "water that's farther than the snap distance from any shore stays water" (
  across: Thirtieths,
  creek: Tenths,
  snap_step: SnapStep,
) {
  distance = max(snap_pixels[snap_step], 0.01)
  width = (3.0 + F64(across) / 9.0) * distance
  traced = lake_with_a_creek(width, F64(creek) / 4.0 * distance, snap_step)
  expect is_water(traced, 180.0 - distance / 4.0, 50.0 + width / 2.0)
}

test "parts of one shape that overlap or repeat are still its ground" {
  isle = "((30 0,40 0,40 10,30 10,30 0))"
  text = "A: MULTIPOLYGON(((0 0,10 0,10 10,0 10,0 0)),((2 2,4 2,4 4,2 4,2 2)),{isle},{isle})"
  expect pieces(Traced.of(text, Options {})) == ["A: 1+1"]
}

test "a GeoJSON collection inside another keeps its polygons" {
  near = `{"type":"Polygon","coordinates":[[[0,0],[9,0],[0,9]]]}`
  far = `{"type":"Polygon","coordinates":[[[20,0],[29,0],[20,9]]]}`
  nested = geometry_collection([near, geometry_collection([far])])
  expect pieces(Traced.of(feature_of(nested), Options {})) == ["District 1: 1+1"]
  expect pieces(Traced.of(nested, Options {})) == ["District 1: 1", "District 2: 1"]
}

type Offset = Int where 0 <= it <= 3

// A square that's three units wide, which may have a hole in its middle unit.
type Tile { x: Offset, y: Offset, has_hole: Bool, is_nested: Bool }
type Tiles = List<Tile> where 1 <= it.size <= 5

fn Tile.rings(self) -> List<List<Spot>> {
  insets: List<Int> = if @has_hole { [0, 1] } else { [0] }
  insets.map(inset => {
    (left, right, bottom, top) = (@x + inset, @x + 3 - inset, @y + inset, @y + 3 - inset)
    [(left, bottom), (right, bottom), (right, top), (left, top), (left, bottom)]
  })
}

fn Tile.as_wkt(self) -> Text {
  "({@rings().map(ring => "({ring.map(((x, y)) => "{x} {y}").join(",")})").join(",")})"
}

fn Tile.as_geojson(self) -> Text {
  rings = @rings().map(ring => "[{ring.map(((x, y)) => "[{x},{y}]").join(",")}]").join(",")
  polygon: Text = `{"type":"Polygon","coordinates":[` + rings + "]}"
  if @is_nested { geometry_collection([polygon]) } else { polygon }
}

test "a district has just the ground that any of its polygons has" (tiles: Tiles) {
  units = List.filled_by(36, at => (at % 6, at / 6)).count(((x, y)) => tiles.any(it => {
    0 <= x - it.x < 3 and 0 <= y - it.y < 3 and not (it.has_hole and (x, y) == (it.x + 1, it.y + 1))
  }))

  texts: List<Text> = [
    "MULTIPOLYGON({tiles.map(it => it.as_wkt()).join(",")})",
    "GEOMETRYCOLLECTION({tiles.map(it => "POLYGON{it.as_wkt()}").join(",")})",
    feature_of(geometry_collection(tiles.map(it => it.as_geojson()))),
  ]

  for text in texts {
    traced = Traced.of(text, Options {})
    ground = traced.atlas.outline(0).sum(points => area(points))
    expect (ground * traced.grid.real_length(1.0).powi(2)).is_near(F64(units), 1e-6)
    expect traced.upsets.is_empty() and not traced.has_overlaps
  }
}
