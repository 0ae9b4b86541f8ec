// Finds which districts already fit exactly, so that snapping can leave them as they are.
import graph { UnionFind }
import ../geometry/crossing { cross }
import ../geometry/point { Point }
import ../geometry/ring { Bounds, surrounds_midpoint }
import ./mesh { Mesh, Node, Shore }
import ./outline { Outline }

// Two districts that touch or nearly do. They're ragged if they overlap, or have a thin gap
// between them.
type Contact { shares_an_edge: Bool = false, is_ragged: Bool = false }

// How much of an exact fit depends on a district or a node staying as it is, from least to most. A
// district may have a corner or a border that fits, and its nodes have that much at stake or more.
pub type Stake = nothing | corner | border | junction | inland

// A block is a group of districts that are linked by borders that fit. `blocks` numbers them.
pub type Fit {
  contacts: Map<(Size, Size), Contact>,
  stakes: Map<Size, Stake>,
  blocks: Map<Size, Size>,
  ragged: Set<Size>,
  // The points where districts that touch leave each other.
  partings: Set<Point>,
}

// Nothing is known to fit.
pub fn Fit.empty() -> Fit {
  Fit { contacts: Map(), stakes: Map(), blocks: Map(), ragged: Set(), partings: Set() }
}

pub fn Fit.new(outlines: [Outline], mesh: Mesh) -> Fit {
  var fit = Fit.empty()
  fit.find_shared_edges(mesh)
  fit.find_near_misses(outlines, mesh)
  for course in mesh.courses {
    for shore in mesh.shores(course) { fit.find_overlaps_from(shore, outlines, mesh) }
  }

  for node in mesh.nodes {
    if node.districts.size > 1 and not node.is_inland() { fit.partings.add(node.point) }
  }

  var linked = UnionFind()
  for (one, other), contact in copy fit.contacts {
    if contact.is_ragged {
      fit.ragged.add(one)
      fit.ragged.add(other)
      continue
    }

    if contact.shares_an_edge { _ = linked.union(one, other) }
    stake = if contact.shares_an_edge { Stake.border } else { Stake.corner }
    for district in [one, other] {
      if fit.stake(district) is not :border { fit.stakes[district] = stake }
    }
  }

  for district in fit.stakes.keys() { fit.blocks[district] = linked.find(district) }
  fit
}

// Whether the two touch or are in one block, with no gap or overlap between them.
pub fn Fit.joins(self, one: Size, other: Size) -> Bool {
  if @contacts.get(pair(one, other)) is some(contact) { return not contact.is_ragged }
  @blocks.has(one) and @blocks.get(one) == @blocks.get(other)
}

pub fn Fit.joins_all(self, districts: [Size]) -> Bool {
  distinct = Set.of(districts).keys()
  distinct.all(one => distinct.all(other => one == other or @joins(one, other)))
}

pub fn Fit.stake(self, district: Size) -> Stake { @stakes.get(district) else :nothing }

pub fn Fit.stake_in(self, node: Node) -> Stake {
  if node.is_inland() { return :inland }
  var most = Stake.nothing
  for one in node.owners {
    if node.owners.any(other => other != one and @joins(one, other)) { return :junction }
    if Int(@stake(one)) > Int(most) { most = @stake(one) }
  }

  most
}

pub fn Fit.shares_an_edge(self, one: Size, other: Size) -> Bool {
  @contacts.get(pair(one, other))?.shares_an_edge else false
}

pub fn Fit.touches_exactly(self, one: Size, other: Size) -> Bool {
  @contacts.get(pair(one, other)) is some(contact) and not contact.is_ragged
}

pub fn Fit.is_ragged(self, one: Size, other: Size) -> Bool {
  @contacts.get(pair(one, other))?.is_ragged else false
}

pub fn Fit.has_ragged_border(self, district: Size) -> Bool { @ragged.has(district) }

pub fn Fit.has_parting_at(self, point: Point) -> Bool { @partings.has(point) }

fn pair(one: Size, other: Size) -> (Size, Size) { (min(one, other), max(one, other)) }

fn Fit.contact(edit self, one: Size, other: Size) -> edit Contact {
  @contacts.get_or_insert(pair(one, other), Contact {})
}

// A ragged outline may happen to run a little way along a border that two others share. That isn't
// a fit, unless it goes on for longer than it could snap.
fn Fit.find_shared_edges(edit self, mesh: Mesh) {
  var still_needed = Map<(Size, Size), F64>()
  for course in mesh.courses {
    for at, from in course.nodes {
      to = course.after(at)
      if from == to or mesh.nodes[from].has_shore_to(to) { continue }
      is_crowded = mesh.nodes[from].links.count(it => it == to) > 2
      for other in mesh.nodes[from].districts {
        if other <= course.district or not mesh.nodes[to].districts.has(other) { continue }
        if is_crowded {
          length = mesh.ruler.distance(mesh.point(from), mesh.point(to))
          still_needed.get_or_insert((course.district, other), course.reach) -= length
        } else {
          @contact(course.district, other).shares_an_edge = true
        }
      }
    }
  }

  for (one, other), length in still_needed {
    edit contact = @contact(one, other)
    if length < 0.0 { contact.shares_an_edge = true }
    if not contact.shares_an_edge { contact.is_ragged = true }
  }
}

fn Fit.find_near_misses(edit self, outlines: [Outline], mesh: Mesh) {
  bounds = outlines.map(outline => Bounds.of(outline.points))
  for number, node in mesh.nodes {
    for sighting in node.facing {
      district = sighting.shore.district
      if node.owners.all(owner => @is_ragged(owner, district)) { continue }
      if not is_near_miss(number, sighting.shore, mesh, outlines, bounds) { continue }
      for owner in node.owners { @contact(owner, district).is_ragged = true }
    }
  }
}

// A node that's near another district's shore has missed it, unless the two are on one stretch of
// coast, or have land between them, as across a cape.
fn is_near_miss(
  number: Size,
  shore: Shore,
  mesh: Mesh,
  outlines: [Outline],
  bounds: [Bounds],
) -> Bool {
  (node, spot, ends) = (mesh.nodes[number], mesh.landing(number, shore), [shore.from, shore.to])
  is_own_corner = ends.any(end => {
    mesh.point(end) == spot and mesh.nodes[end].districts.any(it => node.districts.has(it))
  })

  if is_own_corner or node.is_behind_shore or mesh.leads_to(number, shore) { return false }

  // Two shores that leave one point side by side are a mismatch, whoever else crosses them.
  is_wedge = ends.any(end => node.has_shore_to(end))
  sight = Bounds.between(node.point, spot)
  for at, outline in outlines {
    may_block = if is_wedge {
      node.owners.has(outline.district)
    } else {
      outline.district != shore.district
    }

    if not may_block or not bounds[at].overlaps(sight) { continue }
    for edge, corner in outline.points {
      if cross(node.point, spot, corner, outline.after(edge)) { return false }
    }
  }

  true
}

// A shore that leaves another district's outline may run inside that district.
fn Fit.find_overlaps_from(edit self, shore: Shore, outlines: [Outline], mesh: Mesh) {
  (start, end) = (mesh.point(shore.from), mesh.point(shore.to))
  for node in [shore.from, shore.to] {
    for other in mesh.nodes[node].districts {
      if other == shore.district or @is_ragged(other, shore.district) { continue }
      rings =
        outlines.count(it => it.district == other and surrounds_midpoint(it.points, start, end))
      @contact(other, shore.district).is_ragged = rings % 2 == 1
    }
  }
}
