// Finds the borders between snapped outlines, and who is on each side of each.
//
// Ground that several districts cover goes to the smallest. So a town that was pasted on top of
// its county gets a hole cut for it, and isn't hidden. Thinner pieces go as slivers.stet says.
import ../geometry/point { Point }
import ../geometry/ruler { Ruler }
import ../map/border { Border, join }
import ./covers { areas_ceded, areas_covered, find_covers, unowned_borders }
import ./fit { Fit }
import ./outline { Outline, reaches_of }
import ./slivers { Gauge, Overlap, clear_gaps_and_crumbs, return_slivers }
import ./untangle { untangle }

// `has_overlaps` counts slivers too.
pub data Found {
  borders: List<Border>,
  // The area that each district's outlines cover, and how much of that overlaps give to others.
  sizes: Map<Size, F64>,
  ceded: Map<Size, F64>,
  has_overlaps: Bool,
  overlaps: List<Overlap>,
  gaps_closed: Int,
  // The points round the long, thin gaps among districts that otherwise fit.
  slot_rims: Set<Point>,
}

// A gap between districts is closed if it's thinner than the snap distance.
pub fn find(
  outlines: [Outline],
  snap_distance: F64,
  ruler: Ruler,
  fit: Fit = Fit.empty(),
) -> Found {
  edges = untangle(outlines)
  var borders = unowned_borders(edges)
  covers = find_covers(borders, edges)
  sizes = areas_covered(borders, covers)
  for cover in covers {
    smallest = cover.districts.min_by(district => (sizes[district], district))
    cover.side.give_to(smallest, edit borders)
  }

  gauge = Gauge { snap_distance, ruler, reaches: reaches_of(outlines, snap_distance, ruler), sizes }
  overlaps = return_slivers(edit borders, covers, gauge, fit)
  ceded = areas_ceded(borders, covers)
  borders.retain(it => it.left != it.right)
  closed = clear_gaps_and_crumbs(edit borders, gauge, fit)
  Found {
    borders: join(borders),
    sizes,
    ceded,
    has_overlaps: covers.any(it => it.districts.size > 1),
    overlaps,
    gaps_closed: closed.count,
    slot_rims: closed.slot_rims,
  }
}
