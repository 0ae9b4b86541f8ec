// Makes neighbors that nearly agree about a border agree exactly.
//
// A district's points never snap to each other, and a small ring only snaps by a small share of
// its own width. So a generous distance doesn't crush a tiny district or close a narrow corridor.
import ../geometry/point { Point }
import ../geometry/point_index { PointIndex }
import ../geometry/ring { Bounds, thickness }
import ../geometry/ruler { Ruler }

const share_of_thickness = 0.25
const partners_tried = 4

// One ring of a district, which is known by its position in the paste.
pub data Outline { district: Size, points: List<Point> }

pub data Move { from: Point, to: Point }
pub data Snapped { outlines: List<Outline>, moves: List<Move> }

// A pasted point, however many outlines pass through it. `reach` is how far it may snap.
type Site {
  point: Point,
  districts: List<Size>,
  reach: F64,
  followers: List<Size> = [],
  leader: Size? = none,
}

type Sites { ruler: Ruler, all: List<Site>, by_id: Map<Int, Size>, index: PointIndex }

pub fn snap(outlines: [Outline], distance: F64, ruler: Ruler) -> Snapped {
  var sites = Sites(outlines, distance, ruler)
  for (_, one, other) in sites.close_pairs() { sites.weld(one, other) }

  welded = outlines.map(outline => Outline {
    district: outline.district,
    points: outline.points.map(point => sites.destination(point)),
  })

  edge_uses = count_edges(welded)
  Snapped {
    outlines: welded.map(
      outline => sites.stitched(outline, reach_of(outline, distance), edge_uses)
    ),
    moves: sites.all.filter_map(site => Move {
      from: site.point,
      to: sites.all[try site.leader].point,
    }),
  }
}

fn reach_of(outline: Outline, distance: F64) -> F64 {
  min(distance, thickness(outline.points) * share_of_thickness)
}

fn Sites.new(outlines: [Outline], distance: F64, ruler: Ruler) -> Sites {
  var all = List<Site>(), by_id = Map<Int, Size>()
  for outline in outlines {
    reach = reach_of(outline, distance)
    for point in outline.points {
      number = by_id.get_or_insert(point.id(), all.size)
      if number == all.size { all.push(Site { point, districts: [], reach }) }
      edit site = all[number]
      site.reach = min(site.reach, reach)
      if not site.districts.has(outline.district) { site.districts.push(outline.district) }
    }
  }

  index = PointIndex(all.map(site => site.point))
  Sites { ruler, all, by_id, index }
}

fn Site.shares_a_district(self, other: Site) -> Bool {
  @districts.any(district => other.districts.has(district))
}

// The closest come first, so that a point finds its twin before a stranger can claim it.
fn Sites.close_pairs(self) -> List<(F64, Size, Size)> {
  var pairs = List<(F64, Size, Size)>()
  for one, site in @all {
    var partners = List<(F64, Size, Size)>()
    for other in @index.within(Bounds.of([site.point]).grown(site.reach)) {
      if site.shares_a_district(@all[other]) { continue }
      partners.push((@ruler.distance(site.point, @all[other].point), one, other))
    }

    partners.sort_by(pair => pair.0)
    pairs.extend(partners[..min(partners.size, partners_tried)])
  }

  pairs.sort_by(pair => pair.0)
  pairs
}

// The site of the smaller ring stays where it is, and the other comes to it with its followers.
fn Sites.weld(edit self, one: Size, other: Size) {
  (first, second) = (@all[one].leader else one, @all[other].leader else other)
  if @all[first].shares_a_district(@all[second]) { return }
  (stays, goes) = if @all[first].reach <= @all[second].reach {
    (first, second)
  } else {
    (second, first)
  }

  movers = @all[goes].followers + [goes]
  if movers.any(
    mover => @ruler.distance(@all[mover].point, @all[stays].point) > @all[stays].reach
  ) {
    return
  }

  for mover in movers { @all[mover].leader = stays }
  districts = copy @all[goes].districts
  @all[stays].districts.extend(districts)
  @all[stays].followers.extend(movers)
}

fn Sites.destination(self, point: Point) -> Point {
  leader = @all[@by_id[point.id()]].leader else return point
  @all[leader].point
}

fn edge_id(a: Point, b: Point) -> (Int, Int) { (min(a.id(), b.id()), max(a.id(), b.id())) }

fn count_edges(outlines: [Outline]) -> Map<(Int, Int), Int> {
  var edge_uses = Map<(Int, Int), Int>()
  for outline in outlines {
    for at, point in outline.points {
      edge_uses.get_or_insert(edge_id(point, outline.after(at)), 0) += 1
    }
  }

  edge_uses
}

pub fn Outline.after(self, at: Size) -> Point { @points[(at + 1) % @points.size] }

type Stitch { point: Point, edge: Size, along: F64, distance: F64 }

// Where a neighbor has a point beside the middle of an edge, the edge is bent to pass through it.
fn Sites.stitched(self, outline: Outline, reach: F64, edge_uses: Map<(Int, Int), Int>) -> Outline {
  var nearest = Map<Int, Stitch>()
  for edge, start in outline.points {
    if edge_uses[edge_id(start, outline.after(edge))] > 1 { continue }
    for stitch in @stitches_beside(outline, edge, reach) {
      edit best = nearest.get_or_insert(stitch.point.id(), stitch)
      if stitch.distance < best.distance { best = stitch }
    }
  }

  var stitches = nearest.values()
  for edge, point in outline.points {
    stitches.push(Stitch { point, edge, along: 0.0, distance: 0.0 })
  }

  stitches.sort_by(stitch => F64(stitch.edge) + stitch.along)
  Outline { district: outline.district, points: stitches.map(stitch => stitch.point) }
}

fn Sites.stitches_beside(self, outline: Outline, edge: Size, reach: F64) -> List<Stitch> {
  (start, end) = (outline.points[edge], outline.after(edge))
  var stitches = List<Stitch>()
  for number in @index.within(Bounds.of([start, end]).grown(reach)) {
    site = @all[number]
    if site.leader is not none or site.districts.has(outline.district) { continue }
    along = @ruler.along(site.point, start, end)
    distance = @ruler.distance_to_segment(site.point, start, end)
    if 0.0 < along < 1.0 and distance <= min(reach, site.reach) {
      stitches.push(Stitch { point: site.point, edge, along, distance })
    }
  }

  stitches
}
