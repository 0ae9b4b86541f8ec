// Makes neighbors that nearly agree about a border agree exactly.
//
// A district's points never snap to each other, and nor do those of districts that already fit. A
// small ring only snaps by a small share of its own width. So a generous distance doesn't crush a
// tiny district, close a narrow corridor or tear a map that was joined.
import ../geometry/point { Point, turn }
import ../geometry/ring { Bounds }
import ../geometry/ruler { Ruler }
import ./fit { Fit }
import ./joints { Joints }
import ./mesh { Course, Mesh, Shore }
import ./outline { Outline }

const partners_tried = 4

pub data Move { from: Point, to: Point }
pub data Snapped { outlines: List<Outline>, moves: List<Move>, fit: Fit, joints: Joints }

// What snapping has made of the mesh's node with the same number. `reach` is how far it may snap.
type Site {
  point: Point,
  districts: List<Size>,
  reach: F64,
  followers: List<Size> = [],
  leader: Size? = none,
}

type Sites { mesh: Mesh, fit: Fit, all: List<Site> }

pub fn snap(outlines: [Outline], snap_distance: F64, ruler: Ruler) -> Snapped {
  var sites = Sites(outlines, snap_distance, ruler)
  for (_, one, other) in sites.close_pairs() { sites.weld(one, other) }

  courses = sites.mesh.courses.map(course => sites.without_stray_nodes(course))
  edge_uses = sites.count_edges(courses)
  stitches = sites.without_rivals(courses.map(course => sites.stitches_for(course, edge_uses)))
  Snapped {
    outlines: List.filled_by(courses.size, at => Outline {
      district: outlines[at].district,
      polygon: outlines[at].polygon,
      points: sites.stitched(courses[at], stitches[at]),
    }),
    moves: sites.all.filter_map(site => Move {
      from: site.point,
      to: sites.all[try site.leader].point,
    }),
    joints: Joints.as_pasted(sites.mesh, sites.fit),
    fit: sites.fit,
  }
}

fn Sites.new(outlines: [Outline], snap_distance: F64, ruler: Ruler) -> Sites {
  network = Mesh(outlines, snap_distance, ruler)
  all = network.nodes.map(it => Site { point: it.point, districts: it.owners, reach: it.reach })
  Sites { fit: Fit(outlines, network), mesh: network, all }
}

fn Site.shares_a_district(self, other: Site) -> Bool {
  @districts.any(district => other.districts.has(district))
}

// The closest come first, so that a point finds its twin before a stranger can claim it.
fn Sites.close_pairs(self) -> List<(F64, Size, Size)> {
  var pairs = List<(F64, Size, Size)>()
  for one, site in @all {
    if @mesh.nodes[one].is_inland() { continue }
    var partners = List<(F64, Size, Size)>()
    for other in @mesh.index.within(Bounds.of([site.point]).grown(site.reach, @mesh.ruler)) {
      if site.shares_a_district(@all[other]) or @mesh.nodes[other].is_behind_shore { continue }
      partners.push((@mesh.ruler.distance(site.point, @all[other].point), one, other))
    }

    partners.sort_by(pair => pair.0)
    pairs.extend(partners[..min(partners.size, partners_tried)])
  }

  pairs.sort_by(pair => pair.0)
  pairs
}

// One of the two stays where it is, and the other comes to it with its followers.
fn Sites.weld(edit self, one: Size, other: Size) {
  (first, second) = (@all[one].leader else one, @all[other].leader else other)
  if @all[first].shares_a_district(@all[second]) { return }
  (stays, goes) = if @holds_its_place(first, second) { (first, second) } else { (second, first) }
  if @mesh.nodes[goes].is_inland() or not @is_mismatch(one, other) { return }
  (movers, reach) = (@members(goes), min(@all[stays].reach, @all[goes].reach))
  for mover in movers {
    if @mesh.ruler.distance(@all[mover].point, @all[stays].point) > reach { return }
    if @members(stays).any(host => @must_stay_apart(mover, host)) { return }
  }

  for mover in movers { @all[mover].leader = stays }
  districts = copy @all[goes].districts
  @all[stays].districts.extend(districts)
  @all[stays].followers.extend(movers)
  @all[stays].reach = reach
}

// The site with more at stake does, or else that of the smaller ring, whose reach is shorter.
fn Sites.holds_its_place(self, site: Size, other: Size) -> Bool {
  (stake, other_stake) = (@fit.stake_in(@mesh.nodes[site]), @fit.stake_in(@mesh.nodes[other]))
  if stake != other_stake { return Int(stake) > Int(other_stake) }
  @all[site].reach <= @all[other].reach
}

fn Sites.members(self, leader: Size) -> List<Size> { @all[leader].followers + [leader] }

// Two nodes are kept apart if welding them would make districts that fit meet at a new spot. It
// wouldn't where one only slides to the next node along an edge that it's already on, unless
// that edge is an exact border between the two, which would be lost.
fn Sites.must_stay_apart(self, mover: Size, host: Size) -> Bool {
  (from, to) = (@mesh.nodes[mover], @mesh.nodes[host])
  uses = from.links.count(it => it == host)
  from.owners.any(owner => {
    strangers = to.owners.filter(district => {
      slides = uses > 0 and (from.districts.has(district) or to.districts.has(owner))
      not slides or (uses == 2 and @fit.touches_exactly(owner, district))
    })

    shores = to.owners.map(district => Shore { district, from: host, to: host })
    strangers.any(district => @fit.touches_exactly(owner, district))
      or not (strangers.is_empty() or shores.any(shore => @misses(owner, mover, shore)))
  })
}

// Whether any districts of the two nodes need joining at all.
fn Sites.is_mismatch(self, one: Size, other: Size) -> Bool {
  @mesh.nodes[one].owners.any(a => @mesh.nodes[other].owners.any(b => not @fit.joins(a, b)))
}

// Districts that are only ragged somewhere else still part cleanly where their border ends.
fn Sites.misses(self, owner: Size, node: Size, shore: Shore) -> Bool {
  not @fit.joins(owner, shore.district)
    and not (@fit.shares_an_edge(owner, shore.district) and @mesh.leads_to(node, shore))
}

// A point in the middle of an edge is kept there only if it's from a district that fits.
fn Sites.without_stray_nodes(self, course: Course) -> Course {
  nodes = course.nodes.filter(node => {
    @mesh.nodes[node].owners.any(it => it == course.district or @fit.joins(it, course.district))
  })

  Course { district: course.district, reach: course.reach, nodes }
}

fn Sites.destination(self, node: Size) -> Point { @all[@all[node].leader else node].point }

fn Sites.edge_id(self, course: Course, edge: Size) -> (Int, Int) {
  (a, b) = (@destination(course.nodes[edge]).id(), @destination(course.after(edge)).id())
  (min(a, b), max(a, b))
}

fn Sites.count_edges(self, courses: [Course]) -> Map<(Int, Int), Int> {
  var edge_uses = Map<(Int, Int), Int>()
  for course in courses {
    for edge in 0..course.nodes.size { edge_uses.get_or_insert(@edge_id(course, edge), 0) += 1 }
  }

  edge_uses
}

type Stitch { site: Size, district: Size, edge: Size, along: F64, distance: F64 }

// Where a neighbor has a point beside the middle of an edge, the edge is bent to pass through it.
fn Sites.stitches_for(self, course: Course, edge_uses: Map<(Int, Int), Int>) -> List<Stitch> {
  var nearest = Map<Size, Stitch>()
  for edge in 0..course.nodes.size {
    if edge_uses[@edge_id(course, edge)] > 1 { continue }
    for stitch in @stitches_beside(course, edge) {
      edit best = nearest.get_or_insert(stitch.site, stitch)
      if stitch.distance < best.distance { best = stitch }
    }
  }

  stitches = nearest.values().filter(stitch => @may_stitch(course, stitch))
  if stitches.is_empty() or @fit.stake(course.district) is :nothing { return stitches }

  // A district that fits only bends seaward for a ragged one, so as not to cut its own borders.
  inward = if @mesh.has_land_on_left(course) { 1 } else { -1 }
  stitches.filter(stitch => {
    (start, end) =
      (@destination(course.nodes[stitch.edge]), @destination(course.after(stitch.edge)))
    @fit.stake_in(@mesh.nodes[stitch.site]) is not :nothing
      or inward * turn(start, end, @all[stitch.site].point) <= 0
  })
}

fn Sites.stitches_beside(self, course: Course, edge: Size) -> List<Stitch> {
  (start, end) = (@destination(course.nodes[edge]), @destination(course.after(edge)))
  var stitches = List<Stitch>()
  for number in @mesh.index.within(Bounds.of([start, end]).grown(course.reach, @mesh.ruler)) {
    site = @all[number]
    if site.leader is not none or site.districts.has(course.district) { continue }
    along = @mesh.ruler.along(site.point, start, end)
    distance = @mesh.ruler.distance_to_segment(site.point, start, end)
    if 0.0 < along < 1.0 and distance <= min(course.reach, site.reach) {
      stitches.push(Stitch { site: number, district: course.district, edge, along, distance })
    }
  }

  stitches
}

fn Sites.may_stitch(self, course: Course, stitch: Stitch) -> Bool {
  (node, district) = (@mesh.nodes[stitch.site], course.district)
  if node.is_behind_shore { return false }

  // A district that fits isn't bent past a nearer shore, give or take a cell. That could tear it.
  if @fit.stake(district) is not :nothing and stitch.distance > node.distance_to_shore() + 1.0 {
    return false
  }

  shore = Shore { district, from: course.nodes[stitch.edge], to: course.after(stitch.edge) }
  @members(stitch.site).all(member => {
    owners = @mesh.nodes[member].owners
    owners.any(owner => @misses(owner, member, shore))
      and not owners.any(owner => @fit.touches_exactly(owner, district))
  })
}

// If two districts that fit both took in a point, they'd meet there. So only the nearer does.
fn Sites.without_rivals(self, stitches: [List<Stitch>]) -> List<List<Stitch>> {
  by_site = stitches.flatten().group_by(stitch => stitch.site)
  stitches.map(offers => offers.filter(stitch => not by_site[stitch.site].any(rival => {
    rival.district != stitch.district
      and (rival.distance, rival.district) < (stitch.distance, stitch.district)
      and @fit.joins(rival.district, stitch.district)
  })))
}

fn Sites.stitched(self, course: Course, stitches: [Stitch]) -> List<Point> {
  var stops = stitches.map(stitch => (F64(stitch.edge) + stitch.along, stitch.site))
  for edge, node in course.nodes { stops.push((F64(edge), node)) }
  stops.sort_by(stop => stop.0)
  stops.map(stop => @destination(stop.1))
}
