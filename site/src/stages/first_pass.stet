// Snaps the outlines, and finds the borders between them. mend.stet then holds the result up to the
// baseline, and repairs what it can.
import ../geometry/ruler { Ruler }
import ./borders { Found }
import ./outline { Outline }
import ./snap { Move, snap }
import ./upsets { Baseline }

pub data FirstPass { moves: List<Move>, found: Found, baseline: Baseline }

pub fn FirstPass.of(take outlines: List<Outline>, snap_distance: F64, ruler: Ruler) -> FirstPass {
  snapped = snap(outlines, snap_distance, ruler)
  found = borders.find(snapped.outlines, snap_distance, ruler, snapped.fit)
  baseline = Baseline {
    outlines,
    fit: snapped.fit,
    joints: snapped.joints,
    overlaps: found.overlaps,
    slot_rims: found.slot_rims,
    snap_distance,
    ruler,
  }

  FirstPass { moves: snapped.moves, found, baseline }
}
