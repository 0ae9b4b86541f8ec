// Finds the borders between snapped outlines, and who is on each side of each.
//
// Ground that several districts cover goes to the smallest. So a town that was pasted on top of
// its county gets a hole cut for it, and isn't hidden. Slivers go wherever they least disturb the
// districts that already fit.
import ../geometry/point { Point }
import ../geometry/ring { Bounds, area, passes_below, thickness }
import ../geometry/ruler { Ruler }
import ../map/border { Border, Side, all_sides, join, walk }
import ../map/parts { assemble }
import ./fit { Fit }
import ./label { roomiest_spot }
import ./outline { Outline, Reach, reaches_of }
import ./untangle { Edge, Polygon, toggle, untangle }

const max_sweeps = 8

// No gap or crumb adds more than this share to the district that takes it.
const most_growth = 0.25

// A gap that's more than this many times as long as it's thick is a slot, and not a pond.
const longest_pond = 20.0

// Ground that these districts all covered, and that's more than a sliver.
pub data Overlap { districts: List<Size>, bounds: Bounds }

// `has_overlaps` counts slivers too.
pub data Found {
  borders: List<Border>,
  // The area that each district's outlines cover, and how much of that overlaps give to others.
  sizes: Map<Size, F64>,
  ceded: Map<Size, F64>,
  has_overlaps: Bool,
  overlaps: List<Overlap>,
  gaps_closed: Int,
  // The points round the long, thin gaps among districts that otherwise fit.
  slot_rims: Set<Point>,
}

// A gap between districts is closed if it's thinner than the snap distance.
pub fn find(
  outlines: [Outline],
  snap_distance: F64,
  ruler: Ruler,
  fit: Fit = Fit.empty(),
) -> Found {
  edges = untangle(outlines)
  var borders = unowned_borders(edges)
  covers = find_covers(borders, edges)
  sizes = areas_covered(borders, covers)
  for cover in covers {
    give(edit borders, cover.side, cover.districts.min_by(district => (sizes[district], district)))
  }

  gauge = Gauge { snap_distance, ruler, reaches: reaches_of(outlines, snap_distance, ruler), sizes }
  overlaps = return_slivers(edit borders, covers, gauge, fit)
  ceded = areas_ceded(borders, covers)
  borders.retain(it => it.left != it.right)

  // Sweeping a crumb can leave another behind, or turn its lake into a gap between districts.
  var gaps_closed = 0, slot_rims = Set<Point>()
  for _ in 0..max_sweeps {
    gaps_closed += close_gaps(edit borders, edit slot_rims, gauge, fit)
    borders.retain(it => it.left != it.right)
    if not sweep_crumbs(edit borders, gauge, fit) { break }
    borders.retain(it => it.left != it.right)
  }

  Found {
    borders: join(borders),
    sizes,
    ceded,
    has_overlaps: covers.any(it => it.districts.size > 1),
    overlaps,
    gaps_closed,
    slot_rims,
  }
}

// How much of this district's ground another's outlines cover too, out of 1. It's none if they
// cross too often to tell.
pub fn share_overlapped(outlines: [Outline], district: Size) -> F64? {
  edges = untangle(outlines) catch _ { return none }
  borders = unowned_borders(edges)
  covers = find_covers(borders, edges)
  shared = areas_covered(borders, covers.filter(cover => cover.districts.size > 1))
  (shared.get(district) else 0.0) / try areas_covered(borders, covers).get(district)
}

fn unowned_borders(edges: [Edge]) -> List<Border> {
  join(edges.map(edge => Border { points: [edge.from, edge.to], left: none, right: none }))
}

fn give(edit borders: List<Border>, side: Side, owner: Size?) {
  if side.is_reversed {
    borders[side.border].right = owner
  } else {
    borders[side.border].left = owner
  }
}

// The districts that cover the ground beside one side of a border.
type Cover { side: Side, districts: List<Size> }

// A spot is in a polygon if an odd number of that polygon's edges pass below it. This sweeps
// from west to east, and asks that at the middle of each border's first edge.
fn find_covers(borders: [Border], edges: [Edge]) -> List<Cover> {
  from_west = edges.sorted_by(edge => edge.from.x)
  var reached = 0, nearby = List<Int>(), covers = List<Cover>()
  for number in List.filled_by(borders.size, at => at).sorted_by(at => doubled_x(borders[at])) {
    (a, b, x) = (borders[number].points[0], borders[number].points[1], doubled_x(borders[number]))
    while reached < from_west.size and 2 * from_west[reached].from.x <= x {
      nearby.push(reached)
      reached += 1
    }

    nearby.retain(at => 2 * from_west[at].to.x >= x)
    var below = List<Polygon>(), above = List<Polygon>()
    for at in nearby {
      edge = from_west[at]
      if passes_below(edge.from, edge.to, a, b) { toggle(edit below, edge.polygons) }
      if (edge.from, edge.to) == (a, b) or (edge.from, edge.to) == (b, a) {
        above = copy edge.polygons
      }
    }

    toggle(edit above, below)
    eastward = Side { border: number, is_reversed: b.id() < a.id() }
    covers.push(Cover { side: eastward, districts: districts_of(above) })
    covers.push(Cover { side: eastward.opposite(), districts: districts_of(below) })
  }

  covers
}

fn districts_of(polygons: [Polygon]) -> List<Size> {
  Set.of(polygons.map(it => it.district)).keys()
}

fn doubled_x(line: Border) -> Int { line.points[0].x + line.points[1].x }

// The area that each district was pasted with. It's the sum of the fans from the origin to its
// sides.
fn areas_covered(borders: [Border], covers: [Cover]) -> Map<Size, F64> {
  fans = borders.map(line => area([Point { x: 0, y: 0 }] + line.points))
  var sizes = Map<Size, F64>()
  for cover in covers {
    fan = if cover.side.is_reversed { -fans[cover.side.border] } else { fans[cover.side.border] }
    for district in cover.districts { sizes.get_or_insert(district, 0.0) += fan }
  }

  sizes
}

// The area that each district covers, but that another has been given.
fn areas_ceded(borders: [Border], covers: [Cover]) -> Map<Size, F64> {
  contested = covers.filter(cover => cover.districts.size > 1).map(cover => {
    Cover { ..cover, districts: cover.districts.filter(it => cover.side.owner(borders) != it) }
  })

  if contested.is_empty() { Map() } else { areas_covered(borders, contested) }
}

// Tells which patches of ground are thin enough to change hands.
type Gauge { snap_distance: F64, ruler: Ruler, reaches: List<Reach>, sizes: Map<Size, F64> }

// It has to be thin on average, and also have no spot that's farther than the limit from its rim.
fn Gauge.is_thin_gap(self, rim: [Point]) -> Bool {
  thickness(rim, @ruler) <= @snap_distance and roomiest_spot([rim], @ruler, @snap_distance) is none
}

fn Gauge.is_pond(self, patch: [Point]) -> Bool {
  area(patch).abs() * @ruler.cell_width <= longest_pond * thickness(patch, @ruler).powi(2)
}

fn Gauge.has_room_for(self, district: Size, patch: [Point]) -> Bool {
  area(patch).abs() <= most_growth * @sizes[district]
}

// Whether a patch of ground is within the reach of each of these districts' rings that's near it.
// A whole island or a tiny town never is.
fn Gauge.is_sliver(self, patch: [Point], districts: [Size]) -> Bool {
  (place, width) = (Bounds.of(patch), thickness(patch, @ruler))
  @reaches.all(
    it => width <= it.distance or not (districts.has(it.district) and it.bounds.overlaps(place))
  )
}

// A ragged outline that laps a little over districts that fit would cover their junctions. So such
// a sliver stays with the one that fits, whichever is smaller. This returns the wider overlaps.
fn return_slivers(
  edit borders: List<Border>,
  covers: [Cover],
  gauge: Gauge,
  fit: Fit,
) -> List<Overlap> {
  contested = covers.filter(cover => cover.districts.size > 1)
  var wider = List<Overlap>()
  for districts, group in contested.group_by(cover => cover.districts.sorted()) {
    if districts.all(it => fit.stake(it) is :nothing) { continue }
    keeper = districts.first_where(one => {
      districts.all(other => other == one or Int(fit.stake(other)) < Int(fit.stake(one)))
    })

    for overlap in assemble(borders, group.map(cover => cover.side)) {
      rim = walk(borders, overlap[0])
      if not gauge.is_sliver(rim, districts) {
        wider.push(Overlap { districts, bounds: Bounds.of(rim) })
      } else if keeper is not none and overlap.size == 1 {
        for side in overlap[0] { give(edit borders, side, keeper) }
      }
    }
  }

  wider
}

// Gives each sliver to one of its neighbors. A gap is left if it has an island in it, or is a pond
// that was pasted among districts that fit. So is a district's own lake, unless it's a pinhole that
// joining a ragged border has opened.
fn close_gaps(
  edit borders: List<Border>,
  edit slot_rims: Set<Point>,
  gauge: Gauge,
  fit: Fit,
) -> Int {
  unowned = all_sides(borders).filter(side => side.owner(borders) is none)
  var closed = 0
  for gap in assemble(borders, unowned) {
    [shore] = gap else continue
    neighbors = neighbors_along(shore, borders)
    rim = walk(borders, shore)
    if not gauge.is_thin_gap(rim) { continue }
    if neighbors.all(it => it == neighbors[0]) {
      is_pinhole = fit.has_ragged_border(neighbors[0]) and gauge.is_sliver(rim, neighbors)
      if not is_pinhole { continue }
    } else if is_pasted_among_fits(shore, neighbors, borders, fit) {
      if gauge.is_pond(rim) { continue }
      for point in rim { slot_rims.add(point) }
    }

    var lengths = Map<Size, F64>()
    for at, side in shore {
      length = gauge.ruler.distance(side.start(borders), side.end(borders))
      lengths.get_or_insert(neighbors[at], 0.0) += length
    }

    heirs = lengths.keys().filter(district => gauge.has_room_for(district, rim))
    heir = heirs.min_by(district => upset_by_growing(district, lengths, fit)) else continue
    for side in shore { give(edit borders, side, heir) }
    closed += 1
  }

  closed
}

// Snapping can open a gap between districts that fit too, but only by parting them at a new point.
fn is_pasted_among_fits(shore: [Side], neighbors: [Size], borders: [Border], fit: Fit) -> Bool {
  for at, side in shore {
    is_parting = neighbors[at] != neighbors[(at + 1) % shore.size]
    if is_parting and not fit.has_parting_at(side.end(borders)) { return false }
  }

  fit.joins_all(neighbors)
}

// What it would do to an exact fit if this district took a gap, with the worst first: give it new
// neighbors, move a junction, or just move its coast. Of two that fit, it's the longer shore's.
fn upset_by_growing(district: Size, shore_lengths: Map<Size, F64>, fit: Fit) -> (Int, Int, F64) {
  fitting = shore_lengths.keys().filter(other => other != district and fit.joins(district, other))
  if fitting.is_empty() { return (-1, Int(fit.stake(district)), 0.0) }
  (
    fitting.count(other => not fit.shares_an_edge(district, other)),
    Int(fit.stake(district)),
    -shore_lengths[district],
  )
}

// Joining a ragged border can cut a sliver off a district. That would be a new piece, so it goes to
// the neighbor across that border. This returns false if there were none.
fn sweep_crumbs(edit borders: List<Border>, gauge: Gauge, fit: Fit) -> Bool {
  var has_swept = false
  for owner, sides in all_sides(borders).group_by(side => side.owner(borders)) {
    district = owner else continue
    if neighbors_along(sides, borders).all(other => fit.joins(district, other)) { continue }
    for rank, piece in assemble(borders, sides) {
      [rim] = piece else continue
      heir = heir_to_crumb(district, neighbors_along(rim, borders), fit) else continue
      if rank == 0 { continue }
      crumb = walk(borders, rim)
      if not (gauge.is_sliver(crumb, [district]) and gauge.has_room_for(heir, crumb)) { continue }
      for side in rim { give(edit borders, side, heir) }
      has_swept = true
    }
  }

  has_swept
}

fn neighbors_along(sides: [Side], borders: [Border]) -> List<Size> {
  sides.filter_map(side => side.opposite().owner(borders))
}

// A district that fits nothing keeps a crumb rather than move a junction of two that do.
fn heir_to_crumb(district: Size, neighbors: [Size], fit: Fit) -> Size? {
  neighbors.first_where(heir => {
    moves_a_junction = neighbors.any(other => other != heir and fit.joins(heir, other))
    heir != district
      and not fit.joins(district, heir)
      and not (moves_a_junction and fit.stake(district) is :nothing)
  })
}
