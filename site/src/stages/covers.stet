// Works out which districts cover the ground on each side of each border, and how much that is.
import ../geometry/point { Point }
import ../geometry/ring { area, passes_below }
import ../map/border { Border, Side, join }
import ./outline { Outline }
import ./untangle { Edge, Polygon, toggle, untangle }

// The districts that cover the ground beside one side of a border.
pub data Cover { side: Side, districts: List<Size> }

pub fn unowned_borders(edges: [Edge]) -> List<Border> {
  join(edges.map(edge => Border { points: [edge.from, edge.to], left: none, right: none }))
}

// A spot is in a polygon if an odd number of that polygon's edges pass below it. This sweeps
// from west to east, and asks that at the middle of each border's first edge.
pub fn find_covers(borders: [Border], edges: [Edge]) -> List<Cover> {
  from_west = edges.sorted_by(edge => edge.from.x)
  var reached = 0, nearby = List<Int>(), covers = List<Cover>()
  for number in List.filled_by(borders.size, at => at).sorted_by(at => doubled_x(borders[at])) {
    (a, b, x) = (borders[number].points[0], borders[number].points[1], doubled_x(borders[number]))
    while reached < from_west.size and 2 * from_west[reached].from.x <= x {
      nearby.push(reached)
      reached += 1
    }

    nearby.retain(at => 2 * from_west[at].to.x >= x)
    var below = List<Polygon>(), above = List<Polygon>()
    for at in nearby {
      edge = from_west[at]
      if passes_below(edge.from, edge.to, a, b) { toggle(edit below, edge.polygons) }
      if (edge.from, edge.to) == (a, b) or (edge.from, edge.to) == (b, a) {
        above = copy edge.polygons
      }
    }

    toggle(edit above, below)
    eastward = Side { border: number, is_reversed: b.id() < a.id() }
    covers.push(Cover { side: eastward, districts: districts_of(above) })
    covers.push(Cover { side: eastward.opposite(), districts: districts_of(below) })
  }

  covers
}

fn districts_of(polygons: [Polygon]) -> List<Size> {
  Set.of(polygons.map(it => it.district)).keys()
}

fn doubled_x(line: Border) -> Int { line.points[0].x + line.points[1].x }

// The area that each district was pasted with. It's the sum of the fans from the origin to its
// sides.
pub fn areas_covered(borders: [Border], covers: [Cover]) -> Map<Size, F64> {
  fans = borders.map(line => area([Point { x: 0, y: 0 }] + line.points))
  var sizes = Map<Size, F64>()
  for cover in covers {
    fan = if cover.side.is_reversed { -fans[cover.side.border] } else { fans[cover.side.border] }
    for district in cover.districts { sizes.get_or_insert(district, 0.0) += fan }
  }

  sizes
}

// The area that each district covers, but that another has been given.
pub fn areas_ceded(borders: [Border], covers: [Cover]) -> Map<Size, F64> {
  contested = covers.filter(cover => cover.districts.size > 1).map(cover => {
    Cover { ..cover, districts: cover.districts.filter(it => cover.side.owner(borders) != it) }
  })

  if contested.is_empty() { Map() } else { areas_covered(borders, contested) }
}

// How much of this district's ground another's outlines cover too, out of 1. It's none if they
// cross too often to tell.
pub fn share_overlapped(outlines: [Outline], district: Size) -> F64? {
  edges = untangle(outlines) catch _ { return none }
  borders = unowned_borders(edges)
  covers = find_covers(borders, edges)
  shared = areas_covered(borders, covers.filter(cover => cover.districts.size > 1))
  (shared.get(district) else 0.0) / try areas_covered(borders, covers).get(district)
}
