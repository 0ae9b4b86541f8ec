// These snap generated maps: some that fit exactly, and some that are ragged in part or all over.
import random
import ../geometry/ruler { Ruler }
import ../map/border { all_sides }
import ../map/parts { assemble }
import ../pipeline { Options, SnapStep, Traced, snap_pixels }
import ../test_support/quilts { Spot, astray, pasted, quilt, seams, traced_apart }
import ../test_support/summaries { pieces, shared_borders }

test "a map that fits exactly comes through any snap untouched" (seed: u64, snap_step: SnapStep) {
  set_time_limit(120s)
  var dice = random.new(seed)
  patches = quilt(edit dice)
  traced = Traced.of(pasted(patches), Options { snap_step })
  expect pieces(traced) == patches.map(it => "{it.name}: 1")
  expect shared_borders(traced) == seams(patches)
  expect traced.moves.is_empty() and traced.gaps_closed == 0 and not traced.has_overlaps
  expect traced.upsets.is_empty()
}

test "a ragged district is joined, and the rest keep their junctions, neighbors and pieces" (
  seed: u64,
  snap_step: SnapStep,
) {
  set_time_limit(120s)
  check_with_one_ragged(seed, snap_step)
}

test "a ragged point that lies exactly on an outline that fits upsets nothing" {
  (seed, snap_step) = each((664, 3), (781, 3), (1087, 5), (1163, 5), (1473, 3), (2986, 5))
  check_with_one_ragged(u64(seed), SnapStep(snap_step))
}

test "a ragged edge that runs along a border that fits upsets nothing" {
  (seed, snap_step) = each((752, 5), (21_163, 4), (24_444, 5))
  check_with_one_ragged(u64(seed), SnapStep(snap_step))
}

test "districts that are upset by joining a ragged one are mended" {
  (seed, snap_step) = each((2824, 5), (4406, 7), (5545, 6), (6884, 5), (9497, 8))
  check_with_one_ragged(u64(seed), SnapStep(snap_step))
}

test "a crumb of a ragged district doesn't move the junction that it lies at" {
  check_with_one_ragged(600, 8)
}

// An eighth of the snap distance.
fn slip_at(snap_step: SnapStep) -> Int {
  (snap_pixels[snap_step] * F64(3 * quilts.patch_size) / 360.0 / 8.0).to_int() else 0
}

fn count_long_borders(traced: Traced) -> Int {
  traced.atlas.borders.count(line => {
    line.is_shared() and Ruler {}.distance(line.start(), line.end()) > F64(quilts.patch_size / 2)
  })
}

fn check_with_one_ragged(seed: u64, snap_step: SnapStep) {
  var dice = random.new(seed), patches = quilt(edit dice)
  expected = seams(patches)
  ragged = dice.below(patches.size)
  patches[ragged] = patches[ragged].retraced(slip_at(snap_step), edit dice)
  traced = Traced.of(pasted(patches), Options { snap_step })
  name = patches[ragged].name
  expect shared_borders(traced).filter(it => not it.contains(name))
    == expected.filter(it => not it.contains(name))

  // One that fits a neighbor is still one piece.
  for district in traced.atlas.districts {
    if expected.any(it => it.contains(district.name) and not it.contains(name)) {
      expect district.ring_counts == [1]
    }
  }

  // The ragged one is joined along each of its sides, though it may have crumbs at its corners.
  expect count_long_borders(traced) == expected.size
}

test "two groups that each fit are joined, and keep their junctions, neighbors and pieces" (
  seed: u64,
  snap_step: SnapStep,
) {
  set_time_limit(120s)
  check_with_two_groups(seed, snap_step)
}

test "two groups stay whole where joining them opens a pinhole, or sweeps a crumb into another" {
  (seed, snap_step) = each((1699, 10), (4937, 8), (2179, 10), (4605, 6), (248, 8), (1086, 10))
  check_with_two_groups(u64(seed), SnapStep(snap_step))
}

test "two groups stay whole where their seam is cut at a very shallow angle" {
  (seed, snap_step) = each((695, 10), (702, 8), (29_539, 10))
  check_with_two_groups(u64(seed), SnapStep(snap_step))
}

fn check_with_two_groups(seed: u64, snap_step: SnapStep) {
  var dice = random.new(seed)
  (patches, slip) = (quilt(edit dice), slip_at(snap_step))
  (is_upright, line) = (dice.below(2) == 0, 1 + dice.below(2))
  near = patches.filter(it => (if is_upright { it.column } else { it.row }) < line)
  far = patches.filter(it => not near.has(it))
  slide = (astray(slip, edit dice), astray(slip, edit dice))
  error = slip * dice.below(2)
  moved = far.map(it => it.slid(slide, error, near, edit dice))
  traced = Traced.of(pasted(near + moved), Options { snap_step })

  // A junction on the seam may have joined the one that faces it, and any other is as pasted.
  seam = line * quilts.patch_size
  for (group, shift) in [(near, (0, 0)), (far, slide)] {
    found = shared_borders(traced).filter(it => group.count(patch => it.contains(patch.name)) == 2)
    expect found.map(it => it.cut(' ').0) == seams(group).map(it => it.cut(' ').0)
    for at, expected in seams(group) {
      for (x, y) in ends_in(expected) {
        is_on_seam = (if is_upright { x } else { y }) == seam
        is_faced = is_on_seam and [near, far].all(it => it.count(one => one.ring.has((x, y))) == 2)
        shifts: List<Spot> = if is_faced { [(0, 0), slide] } else { [shift] }
        expect shifts.any(it => ends_in(found[at]).has((x + it.0, y + it.1)))
      }
    }

    for district in traced.atlas.districts {
      if seams(group).any(it => it.contains(district.name)) { expect district.ring_counts == [1] }
    }
  }

  expect count_long_borders(traced) == seams(patches).size
}

type LongSnap = Int where 7 <= it <= 10

test "districts that were all traced apart are joined, with no crumbs or pinholes" (
  seed: u64,
  snap_step: LongSnap,
) {
  set_time_limit(120s)
  check_traced_apart(seed, snap_step)
}

test "crumbs that take three sweeps are all cleared from districts that were traced apart" {
  check_traced_apart(u64(each(673, 1700)), 10)
}

fn check_traced_apart(seed: u64, snap_step: SnapStep) {
  var dice = random.new(seed)
  patches = traced_apart(1 + dice.below(slip_at(snap_step)), edit dice)
  traced = Traced.of(pasted(patches), Options { snap_step })
  lines = traced.atlas.borders

  // The coast may be pinched beside a junction, which leaves a speck that borders only the sea.
  for district in traced.atlas.districts {
    expect district.rings[1..].flatten().all(side => not lines[side.border].is_shared())
  }

  // There's no lake, so the only edge that isn't shared is the coast.
  expect assemble(lines, all_sides(lines).filter(side => side.owner(lines) is none)).is_empty()
}

// The two points in a line such as "P00|P10 100000,0 100000,100000".
fn ends_in(line: Str) -> List<Spot> {
  line.words().list()[1..].map(word => {
    numbers = word.split(',').map(it => it.to_int() else panic("a quilt has whole numbers"))
    (numbers[0], numbers[1])
  })
}
