// Finds the borders between snapped outlines, and who is on each side of each.
//
// Ground that several districts cover goes to the smallest. So a town that was pasted on top of
// its county gets a hole cut for it, and isn't hidden.
import ../geometry/ring { area, passes_below, thickness }
import ../map/border { Border, Side, all_sides, join, walk }
import ../map/parts { assemble }
import ./snap { Outline }
import ./untangle { Edge, toggle, untangle }

pub data Found { borders: List<Border>, has_overlaps: Bool, gaps_closed: Int }

// A gap between districts is closed if it's thinner than `gap_limit`.
pub fn find(outlines: [Outline], gap_limit: F64) -> Found {
  edges = untangle(outlines)
  var borders =
    join(edges.map(edge => Border { points: [edge.from, edge.to], left: none, right: none }))
  var sizes = Map<Size, F64>()
  for outline in outlines {
    sizes.get_or_insert(outline.district, 0.0) += area(outline.points).abs()
  }

  covers = find_covers(borders, edges)
  for cover in covers {
    give(edit borders, cover.side, cover.districts.min_by(district => (sizes[district], district)))
  }

  borders.retain(it => it.left != it.right)
  gaps_closed = close_gaps(edit borders, gap_limit)
  borders.retain(it => it.left != it.right)
  Found {
    borders: join(borders),
    has_overlaps: covers.any(it => it.districts.size > 1),
    gaps_closed,
  }
}

fn give(edit borders: List<Border>, side: Side, owner: Size?) {
  if side.is_reversed {
    borders[side.border].right = owner
  } else {
    borders[side.border].left = owner
  }
}

// The districts that cover the ground beside one side of a border.
type Cover { side: Side, districts: List<Size> }

// A spot is in a district if an odd number of that district's edges pass below it. This sweeps
// from west to east, and asks that at the middle of each border's first edge.
fn find_covers(borders: [Border], edges: [Edge]) -> List<Cover> {
  from_west = edges.sorted_by(edge => edge.from.x)
  var reached = 0, nearby = List<Int>(), covers = List<Cover>()
  for number in List.filled_by(borders.size, at => at).sorted_by(at => doubled_x(borders[at])) {
    (a, b, x) = (borders[number].points[0], borders[number].points[1], doubled_x(borders[number]))
    while reached < from_west.size and 2 * from_west[reached].from.x <= x {
      nearby.push(reached)
      reached += 1
    }

    nearby.retain(at => 2 * from_west[at].to.x >= x)
    var below = List<Size>(), above = List<Size>()
    for at in nearby {
      edge = from_west[at]
      if passes_below(edge.from, edge.to, a, b) { toggle(edit below, edge.districts) }
      if (edge.from, edge.to) == (a, b) or (edge.from, edge.to) == (b, a) { above = edge.districts }
    }

    toggle(edit above, below)
    eastward = Side { border: number, is_reversed: b.id() < a.id() }
    covers.push(Cover { side: eastward, districts: above })
    covers.push(Cover { side: eastward.opposite(), districts: below })
  }

  covers
}

fn doubled_x(line: Border) -> Int { line.points[0].x + line.points[1].x }

// Gives each sliver to one of its neighbors. A district's own lake is left, and so is any gap that
// has an island in it.
fn close_gaps(edit borders: List<Border>, gap_limit: F64) -> Int {
  unowned = all_sides(borders).filter(side => side.owner(borders) is none)
  var closed = 0
  for gap in assemble(borders, unowned) {
    [shore] = gap else continue
    neighbors = shore.map(side => side.opposite().owner(borders))
    if neighbors.all(it => it == neighbors[0]) or thickness(walk(borders, shore)) > gap_limit {
      continue
    }

    for side in shore { give(edit borders, side, neighbors[0]) }
    closed += 1
  }

  closed
}
