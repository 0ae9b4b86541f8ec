// Hands out the thin pieces of ground that snapping leaves: slivers where outlines overlap, gaps
// between them, and crumbs that were cut off. Each goes wherever it least disturbs the districts
// that already fit.
import ../geometry/point { Point }
import ../geometry/ring { Bounds, area, thickness }
import ../geometry/ruler { Ruler }
import ../map/border { Border, Side, all_sides, walk }
import ../map/parts { assemble }
import ./covers { Cover }
import ./fit { Fit, Stake }
import ./label { roomiest_spot }
import ./outline { Reach }

const max_sweeps = 8

// No gap or crumb adds more than this share to the district that takes it.
const most_growth = 0.25

// A gap that's more than this many times as long as it's thick is a slot, and not a pond.
const longest_pond = 20.0

// Ground that these districts all covered, and that's more than a sliver.
pub data Overlap { districts: List<Size>, bounds: Bounds }

// Tells which pieces of ground are thin enough to change hands.
pub data Gauge { snap_distance: F64, ruler: Ruler, reaches: List<Reach>, sizes: Map<Size, F64> }

// It has to be thin on average, and have no spot farther than the snap distance from its rim.
fn Gauge.is_thin_gap(self, rim: [Point]) -> Bool {
  thickness(rim, @ruler) <= @snap_distance and roomiest_spot([rim], @ruler, @snap_distance) is none
}

fn Gauge.is_pond(self, rim: [Point]) -> Bool {
  area(rim).abs() * @ruler.cell_width <= longest_pond * thickness(rim, @ruler).powi(2)
}

fn Gauge.can_take(self, district: Size, rim: [Point]) -> Bool {
  area(rim).abs() <= most_growth * @sizes[district]
}

// Whether a piece of ground is within the reach of each of these districts' rings that's near it.
// A whole island or a tiny town never is.
fn Gauge.is_sliver(self, rim: [Point], districts: [Size]) -> Bool {
  (place, width) = (Bounds.of(rim), thickness(rim, @ruler))
  @reaches.all(
    it => width <= it.distance or not (districts.has(it.district) and it.bounds.overlaps(place))
  )
}

// A ragged outline that laps a little over districts that fit would cover their junctions. So such
// a sliver stays with the one that fits, whichever is smaller. This returns the wider overlaps.
pub fn return_slivers(
  edit borders: List<Border>,
  covers: [Cover],
  gauge: Gauge,
  fit: Fit,
) -> List<Overlap> {
  contested = covers.filter(cover => cover.districts.size > 1)
  var wider = List<Overlap>()
  for districts, group in contested.group_by(cover => cover.districts.sorted()) {
    if districts.all(it => fit.stake(it) is :nothing) { continue }
    keeper = districts.first_where(one => {
      districts.all(other => other == one or Int(fit.stake(other)) < Int(fit.stake(one)))
    })

    for overlap in assemble(borders, group.map(cover => cover.side)) {
      rim = walk(borders, overlap[0])
      if not gauge.is_sliver(rim, districts) {
        wider.push(Overlap { districts, bounds: Bounds.of(rim) })
      } else if keeper is not none and overlap.size == 1 {
        for side in overlap[0] { side.give_to(keeper, edit borders) }
      }
    }
  }

  wider
}

// `slot_rims` has the points round the long, thin gaps among districts that otherwise fit.
pub data ClosedGaps { count: Int = 0, slot_rims: Set<Point> = Set() }

// Sweeping a crumb can leave another behind, or turn its lake into a gap between districts. So the
// two take turns.
pub fn clear_gaps_and_crumbs(edit borders: List<Border>, gauge: Gauge, fit: Fit) -> ClosedGaps {
  var closed = ClosedGaps {}
  for _ in 0..max_sweeps {
    close_gaps(edit borders, edit closed, gauge, fit)
    borders.retain(it => it.left != it.right)
    if not sweep_crumbs(edit borders, gauge, fit) { break }
    borders.retain(it => it.left != it.right)
  }

  closed
}

// Gives each thin gap to one of its neighbors. A gap is left if it has an island in it, or is a
// pond that was pasted among districts that fit. So is a district's own lake, unless it's a pinhole
// that joining a ragged border has opened.
fn close_gaps(edit borders: List<Border>, edit closed: ClosedGaps, gauge: Gauge, fit: Fit) {
  unowned = all_sides(borders).filter(side => side.owner(borders) is none)
  for gap in assemble(borders, unowned) {
    [shore] = gap else continue
    neighbors = neighbors_along(shore, borders)
    rim = walk(borders, shore)
    if not gauge.is_thin_gap(rim) { continue }
    if neighbors.all(it => it == neighbors[0]) {
      is_pinhole = fit.has_ragged_border(neighbors[0]) and gauge.is_sliver(rim, neighbors)
      if not is_pinhole { continue }
    } else if is_pasted_among_fits(shore, neighbors, borders, fit) {
      if gauge.is_pond(rim) { continue }
      for point in rim { closed.slot_rims.add(point) }
    }

    var lengths = Map<Size, F64>()
    for at, side in shore {
      length = gauge.ruler.distance(side.start(borders), side.end(borders))
      lengths.get_or_insert(neighbors[at], 0.0) += length
    }

    able = lengths.keys().filter(district => gauge.can_take(district, rim))
    heir = heir_to_gap(able, lengths, fit) else continue
    for side in shore { side.give_to(heir, edit borders) }
    closed.count += 1
  }
}

// Snapping can open a gap between districts that fit too, but only by parting them at a new point.
fn is_pasted_among_fits(shore: [Side], neighbors: [Size], borders: [Border], fit: Fit) -> Bool {
  for at, side in shore {
    is_parting = neighbors[at] != neighbors[(at + 1) % shore.size]
    if is_parting and not fit.has_parting_at(side.end(borders)) { return false }
  }

  fit.joins_all(neighbors)
}

// A district that could take a gap, and what that would do to an exact fit.
type Heir {
  district: Size,
  // Whether it fits another district on the gap's shore, so that their junction would move.
  moves_a_junction: Bool,
  new_neighbors: Size,
  stake: Stake,
  shore_length: F64,
}

// Of those that do equally little harm, it's the first.
fn heir_to_gap(districts: [Size], shore_lengths: Map<Size, F64>, fit: Fit) -> Size? {
  var heirs = districts.map(district => {
    fitting = shore_lengths.keys().filter(other => other != district and fit.joins(district, other))
    Heir {
      district,
      moves_a_junction: not fitting.is_empty(),
      new_neighbors: fitting.count(other => not fit.shares_an_edge(district, other)),
      stake: fit.stake(district),
      shore_length: shore_lengths[district],
    }
  })

  heirs.sort_with(does_less_harm)
  heirs.first()?.district
}

// Making new neighbors is worst, then moving a junction, and then just moving a coast. If both
// would move a junction and nothing else tells them apart, the gap is the longer shore's.
fn does_less_harm(one: Heir, other: Heir) -> Bool {
  if one.new_neighbors != other.new_neighbors { return one.new_neighbors < other.new_neighbors }
  if one.moves_a_junction != other.moves_a_junction { return other.moves_a_junction }
  if one.stake != other.stake { return Int(one.stake) < Int(other.stake) }
  one.moves_a_junction and one.shore_length > other.shore_length
}

// Joining a ragged border can cut a sliver off a district. That would be a new piece, so it goes to
// the neighbor across that border. This returns false if there were none.
fn sweep_crumbs(edit borders: List<Border>, gauge: Gauge, fit: Fit) -> Bool {
  var has_swept = false
  for owner, sides in all_sides(borders).group_by(side => side.owner(borders)) {
    district = owner else continue
    if neighbors_along(sides, borders).all(other => fit.joins(district, other)) { continue }
    for rank, piece in assemble(borders, sides) {
      [rim] = piece else continue
      heir = heir_to_crumb(district, neighbors_along(rim, borders), fit) else continue
      if rank == 0 { continue }
      crumb = walk(borders, rim)
      if not (gauge.is_sliver(crumb, [district]) and gauge.can_take(heir, crumb)) { continue }
      for side in rim { side.give_to(heir, edit borders) }
      has_swept = true
    }
  }

  has_swept
}

fn neighbors_along(sides: [Side], borders: [Border]) -> List<Size> {
  sides.filter_map(side => side.opposite().owner(borders))
}

// A district that fits nothing keeps a crumb rather than move a junction of two that do.
fn heir_to_crumb(district: Size, neighbors: [Size], fit: Fit) -> Size? {
  neighbors.first_where(heir => {
    moves_a_junction = neighbors.any(other => other != heir and fit.joins(heir, other))
    heir != district
      and not fit.joins(district, heir)
      and not (moves_a_junction and fit.stake(district) is :nothing)
  })
}
