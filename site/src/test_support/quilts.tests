// Generated maps whose districts fit exactly, with points crowded round every junction.
import random

// A quilt is three patches each way. Its coordinates are whole numbers.
pub const patch_size = 100_000

pub type Spot = (Int, Int)

pub data Patch { name: Text, column: Int, row: Int, ring: List<Spot> }

// The points from a junction to the next one east or north of it, without either.
fn seam(from: Spot, is_upright: Bool, edit dice: random.Rng) -> List<Spot> {
  var steps = List<Spot>()
  for is_far_end in [false, true] {
    var reach = 4 + dice.below(40)
    while reach < patch_size / 4 {
      aside = dice.below(reach) - reach / 2
      steps.push((if is_far_end { patch_size - reach } else { reach }, aside))
      reach += reach / 2 + dice.below(2 * reach)
    }
  }

  steps.sorted()
    .map(((along, aside)) => if is_upright { (aside, along) } else { (along, aside) })
    .map(((x, y)) => (from.0 + x / 2 * 2, from.1 + y / 2 * 2))
}

// Some patches are left out, which makes bays, lakes and districts that touch only at a corner.
// Some have a point in the middle of each edge, where their neighbors have none.
pub fn quilt(edit dice: random.Rng) -> List<Patch> {
  corners = List.filled_by(16, at => (at % 4 * patch_size, at / 4 * patch_size))
  eastward = corners.map(corner => seam(corner, false, edit dice))
  northward = corners.map(corner => seam(corner, true, edit dice))
  var patches = List<Patch>()
  for at in [0, 1, 2, 4, 5, 6, 8, 9, 10] {
    if at is not (0 | 10) and dice.below(5) == 0 { continue }
    ring: List<Spot> = [corners[at]]
      + eastward[at]
      + [corners[at + 1]]
      + northward[at + 1]
      + [corners[at + 5]]
      + eastward[at + 4].reversed()
      + [corners[at + 4]]
      + northward[at].reversed()
    patches.push(Patch {
      name: "P{at % 4}{at / 4}",
      column: at % 4,
      row: at / 4,
      ring: if dice.below(4) == 0 { with_midpoints(ring) } else { ring },
    })
  }

  patches
}

fn with_midpoints(ring: [Spot]) -> List<Spot> {
  List.filled_by(2 * ring.size, at => {
    (from, to) = (ring[at / 2], ring[(at + 1) / 2 % ring.size])
    ((from.0 + to.0) / 2, (from.1 + to.1) / 2)
  })
}

// The patch as someone else would trace it: up to `slip` out each way, and with no finer detail.
pub fn Patch.retraced(self, slip: Int, edit dice: random.Rng) -> Patch {
  is_clear = @ring.filter(spot => {
    from_corner = max(offset(spot.0), offset(spot.1))
    from_corner == 0 or from_corner > 4 * slip
  })

  Patch {
    ..self,
    ring: is_clear.map(((x, y)) => (x + astray(slip, edit dice), y + astray(slip, edit dice))),
  }
}

// The patch as part of a group that was surveyed apart from `others`. The whole group has slid, so
// it still fits together. With a `slip`, its side of the seam has been retraced too.
pub fn Patch.slid(self, by: Spot, slip: Int, others: [Patch], edit dice: random.Rng) -> Patch {
  ring = @ring.map(spot => {
    is_on_seam = max(offset(spot.0), offset(spot.1)) > 8 * slip
      and others.any(other => with_midpoints(other.ring).has(spot))
    error = if is_on_seam { slip } else { 0 }
    (spot.0 + by.0 + astray(error, edit dice), spot.1 + by.1 + astray(error, edit dice))
  })

  Patch { ..self, ring }
}

fn offset(coordinate: Int) -> Int {
  ((coordinate + patch_size / 2) % patch_size - patch_size / 2).abs()
}

pub fn astray(slip: Int, edit dice: random.Rng) -> Int { dice.below(2 * slip + 1) - slip }

pub fn pasted(patches: [Patch]) -> Text {
  patches.map(it => "{it.name}: {it.ring.map(((x, y)) => "{x},{y}").join(" ")}").join("\n")
}

// The border that each pair of neighbors should have, as in "P00|P10 100000,0 100000,100000".
pub fn seams(patches: [Patch]) -> List<Text> {
  var found = List<Text>()
  for one in patches {
    (x, y) = ((one.column + 1) * patch_size, (one.row + 1) * patch_size)
    for other in patches {
      start = match (other.column - one.column, other.row - one.row) {
        (1, 0) => "{x},{y - patch_size}"
        (0, 1) => "{x - patch_size},{y}"
        else => continue
      }

      found.push("{one.name}|{other.name} {start} {x},{y}")
    }
  }

  found.sorted()
}

// Nine districts with winding borders, of which no two fit. Each has points of its own along its
// borders, and each point is up to `slip` out each way.
pub fn traced_apart(slip: Int, edit dice: random.Rng) -> List<Patch> {
  (left, bottom) = (dice.float() * 9.0, dice.float() * 9.0)
  List.filled_by(9, at => {
    var ring = List<Spot>(), x = left + F64(at % 3), y = bottom + F64(at / 3)
    for (across, up) in [(1.0, 0.0), (0.0, 1.0), (-1.0, 0.0), (0.0, -1.0)] {
      for step in 0..points_per_side {
        share = if step == 0 { 0.0 } else { (F64(step) + dice.float()) / F64(points_per_side) }
        spot = wound(x + across * share, y + up * share)
        ring.push((spot.0 + astray(slip, edit dice), spot.1 + astray(slip, edit dice)))
      }

      (x, y) = (x + across, y + up)
    }

    Patch { name: "P{at % 3}{at / 3}", column: at % 3, row: at / 3, ring }
  })
}

const points_per_side = 80

// Each shear can be undone, so borders that didn't cross still don't.
fn wound(across: F64, up: F64) -> Spot {
  var x = across, y = up
  for wave in [2.0, 7.0, 23.0] {
    x += (y * wave).sin() * 0.3 / wave
    y += (x * wave).sin() * 0.3 / wave
  }

  (whole(x), whole(y))
}

fn whole(patches: F64) -> Int {
  (patches * F64(patch_size)).to_int() else panic("it's finite")
}
